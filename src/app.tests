// The interface around a morning that a test has staged.
pub fn showing(take morning: Morning) -> App {
  App { seed: 0, outlook: Outlook.new(morning), morning }
}
