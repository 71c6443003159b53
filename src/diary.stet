// All that's saved of a week: its first seed, and what the player has done since. The game is the
// same each time, so doing it all again gives back the week, and can't give an impossible one.
import bytes { Bytes }
import crc
import ./morning { Move }
import ./week { Choice }

pub type Action = move(Move) | choice(Choice)

pub data Diary {
  seed: u32,
  actions: List<Action> = [],
  refused: Action? = none,  // the last one that was tried, while its reason is on the screen
}

Diary is Bytes { is_saved = true }

const checksum_bytes = 4

pub fn Diary.add(edit self, action: Action) {
  @actions.push(action)
  @refused = none
}

// It ends in a checksum, since a damaged byte could otherwise spell another week.
pub fn Diary.encode(self) -> List<u8> {
  var out = bytes.encode(self)
  out.put_le32(crc.crc32(0, out))
  out
}

pub fn Diary.decode(saved: [u8]) -> Diary? {
  end = saved.size - checksum_bytes
  checksum = try saved.le32(end)
  if checksum != crc.crc32(0, saved[..end]) { return none }
  bytes.try_decode<Diary>(saved[..end])
}

test "a diary reads back as it was written" (diary: Diary) {
  expect Diary.decode(diary.encode()) == diary
}

test "a diary that's cut short, added to or changed by a bit isn't read" {
  actions: List<Action> = [:move(:wait), :move(:walk(:east)), :move(:ride(2)), :choice(:fly)]
  saved = Diary { seed: 14, actions, refused: :move(:ride(4)) }.encode()
  expect Diary.decode(saved + [0]) is none
  for at in 0..saved.size {
    expect Diary.decode(saved[..at]) is none
    for bit in 0..8 {
      var damaged = copy saved
      damaged[at] ^= u8(1 << bit)
      expect Diary.decode(damaged) is none
    }
  }
}
