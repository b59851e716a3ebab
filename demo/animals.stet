// The book's two hundred calls: twenty animals, each in ten moods.

import random
import ./voice { Syllable, samples_in }

pub type Animal =
  | cow
  | sheep
  | pig
  | horse
  | donkey
  | dog
  | cat
  | rooster
  | hen
  | duck
  | turkey
  | owl
  | cuckoo
  | crow
  | canary
  | frog
  | wolf
  | lion
  | snake
  | bee

// Each mood scales an animal's pitch, the length of its syllables and its loudness.
pub table Mood | pitch: F64 | length: F64 | loudness: F64 {
  happy        | 1.0        | 1.0         | 0.85
  baby         | 1.6        | 0.7         | 0.6
  little       | 1.3        | 0.85        | 0.7
  big          | 0.8        | 1.1         | 0.95
  giant        | 0.62       | 1.25        | 1.0
  sleepy       | 0.85       | 1.4         | 0.35
  excited      | 1.18       | 0.62        | 0.95
  grumpy       | 0.72       | 0.8         | 0.9
  hungry       | 1.1        | 1.2         | 0.8
  distant      | 0.95       | 1.05        | 0.08
}

pub const button_count = Animal.all.size * Mood.all.size

// The buttons are numbered a page at a time, and each animal has a page.
pub type Button = Int where 0 <= it < button_count

fn animal_at(button: Button) -> Animal { Animal.all[button / Mood.all.size] }
fn mood_at(button: Button) -> Mood { Mood.all[button % Mood.all.size] }

pub fn name_of(button: Button) -> Text { "{mood_at(button).name} {animal_at(button).name}" }

// An animal repeats its phrase until its call is at least this long.
const shortest_seconds = 1.6

// Returns a button's call, which is the same every time.
pub fn call_of(button: Button) -> List<i16> {
  mood = mood_at(button)
  var rng = random.new(button), wave = List<F64>()
  while wave.size < samples_in(shortest_seconds) {
    for syllable in phrase(animal_at(button)) {
      for _ in 0..syllable.repeats {
        // No two syllables come out quite alike.
        pitch = mood.pitch * (0.97 + 0.06 * rng.float())
        length = mood.length * (0.92 + 0.16 * rng.float())
        wave.append(syllable.sing(pitch, length, edit rng))
      }
    }
  }

  wave.map(value => {
    i16((value * mood.loudness * 32_767.0).round().to_int(-32_768, 32_767) else panic("too loud"))
  })
}

fn phrase(animal: Animal) -> List<Syllable> {
  match animal {
    // Mm-ooo.
    :cow => [
      Syllable {
        seconds: 1.7,
        pitch: [95, 150, 100],
        source: :mouth([220, 520, 330], [700, 950, 750]),
        breath: 0.05,
        attack: 0.3,
        rest: 0.3,
      },
    ]
    // Baa.
    :sheep => [
      Syllable {
        seconds: 0.9,
        pitch: [270, 300, 250],
        source: :mouth([650, 900, 820], [1500, 1900, 1800]),
        wobble: 0.06,
        flutter: 0.7,
        rate: 11.0,
        attack: 0.05,
        rest: 0.25,
      },
    ]
    // Oink, oink.
    :pig => [
      Syllable {
        seconds: 0.2,
        pitch: [70, 130, 190],
        source: :mouth([420, 520, 330], [850, 1300, 2200]),
        breath: 0.3,
        flutter: 0.6,
        rate: 38.0,
        rest: 0.13,
        repeats: 2,
      },
      Syllable {
        seconds: 0.35,
        pitch: [900, 1500, 1100],
        source: :mouth([1100, 1500, 1200], [2600, 3000, 2600]),
        breath: 0.15,
        loudness: 0.6,
        rest: 0.2,
      },
    ]
    // A whinny, and then a snort.
    :horse => [
      Syllable {
        seconds: 1.3,
        pitch: [950, 1000, 330],
        source: :mouth([1000, 1100, 650], [2400, 2100, 1400]),
        breath: 0.1,
        wobble: 0.13,
        flutter: 0.6,
        rate: 12.0,
        attack: 0.06,
        rest: 0.15,
      },
      Syllable {
        seconds: 0.45,
        pitch: [60, 50, 40],
        source: :mouth([450, 400, 300], [1200, 1000, 900]),
        breath: 0.8,
        flutter: 0.9,
        rate: 28.0,
        loudness: 0.6,
      },
    ]
    // Hee-haw.
    :donkey => [
      Syllable {
        seconds: 0.35,
        pitch: [850, 1150, 1100],
        source: :mouth([950, 1150, 1100], [2400, 2700, 2700]),
        breath: 0.25,
        loudness: 0.7,
        rest: 0.02,
      },
      Syllable {
        seconds: 0.55,
        pitch: [270, 240, 180],
        source: :mouth([780, 720, 600], [1250, 1100, 950]),
        breath: 0.15,
        flutter: 0.4,
        rate: 45.0,
        attack: 0.05,
      },
    ]
    // Woof, woof.
    :dog => [
      Syllable {
        seconds: 0.18,
        pitch: [260, 420, 190],
        source: :mouth([400, 780, 380], [850, 1400, 850]),
        breath: 0.35,
        attack: 0.1,
        rest: 0.12,
        repeats: 2,
      },
      Syllable {
        seconds: 0.28,
        pitch: [280, 450, 170],
        source: :mouth([400, 820, 360], [850, 1450, 800]),
        breath: 0.35,
        attack: 0.08,
        rest: 0.25,
      },
    ]
    // Mee-ow.
    :cat => [
      Syllable {
        seconds: 0.85,
        pitch: [520, 780, 440],
        source: :mouth([450, 1150, 520], [2700, 1900, 950]),
        breath: 0.03,
        attack: 0.25,
        rest: 0.25,
      },
    ]
    // Cock-a-doodle-doo.
    :rooster => [
      Syllable {
        seconds: 0.14,
        pitch: [480, 590, 570],
        source: :mouth([1000, 1250, 1100], [2200, 2500, 2300]),
        breath: 0.1,
        rest: 0.05,
        repeats: 2,
      },
      Syllable {
        seconds: 0.3,
        pitch: [620, 780, 660],
        source: :mouth([1200, 1500, 1200], [2400, 2800, 2400]),
        breath: 0.1,
        rest: 0.04,
      },
      Syllable {
        seconds: 1.1,
        pitch: [700, 760, 520],
        source: :mouth([1400, 1450, 900], [2700, 2600, 1900]),
        breath: 0.1,
        flutter: 0.25,
        rate: 55.0,
        attack: 0.05,
        rest: 0.2,
      },
    ]
    // Buk, buk, buk, ba-gawk.
    :hen => [
      Syllable {
        seconds: 0.08,
        pitch: [330, 400, 300],
        source: :mouth([550, 800, 550], [1200, 1500, 1200]),
        breath: 0.15,
        loudness: 0.7,
        rest: 0.14,
        repeats: 3,
      },
      Syllable {
        seconds: 0.36,
        pitch: [480, 820, 700],
        source: :mouth([800, 1200, 900], [1600, 2200, 1700]),
        breath: 0.15,
        rest: 0.15,
      },
    ]
    // Quack, quack.
    :duck => [
      Syllable {
        seconds: 0.2,
        pitch: [230, 250, 180],
        source: :mouth([650, 1250, 1050], [1300, 2300, 2100]),
        breath: 0.15,
        attack: 0.1,
        rest: 0.09,
        repeats: 3,
      },
      Syllable {
        seconds: 0.3,
        pitch: [220, 230, 150],
        source: :mouth([650, 1200, 950], [1300, 2200, 1900]),
        breath: 0.15,
        loudness: 0.7,
        rest: 0.2,
      },
    ]
    // Gobble, gobble.
    :turkey => [
      Syllable {
        seconds: 0.8,
        pitch: [750, 680, 480],
        source: :mouth([1000, 950, 750], [1900, 1700, 1400]),
        breath: 0.1,
        wobble: 0.3,
        flutter: 0.9,
        rate: 17.0,
        attack: 0.05,
        rest: 0.3,
      },
    ]
    // Twit, twoo.
    :owl => [
      Syllable { seconds: 0.16, pitch: [700, 1150, 1250], loudness: 0.6, rest: 0.25 },
      Syllable { seconds: 0.15, pitch: [370, 420, 390], rest: 0.1 },
      Syllable {
        seconds: 1.0,
        pitch: [400, 420, 350],
        wobble: 0.02,
        flutter: 0.4,
        rate: 9.0,
        rest: 0.3,
      },
    ]
    // Two notes, a third apart.
    :cuckoo => [
      Syllable { seconds: 0.16, pitch: [640, 700, 670], rest: 0.14 },
      Syllable { seconds: 0.3, pitch: [545, 555, 540], loudness: 0.8, rest: 0.45 },
    ]
    // Caw, caw.
    :crow => [
      Syllable {
        seconds: 0.36,
        pitch: [380, 470, 340],
        source: :mouth([1100, 1350, 1100], [1700, 1900, 1600]),
        breath: 0.25,
        flutter: 0.7,
        rate: 70.0,
        attack: 0.08,
        rest: 0.22,
      },
    ]
    // Chirps, and then a trill.
    :canary => [
      Syllable { seconds: 0.1, pitch: [2400, 3900, 4300], rest: 0.07, repeats: 3 },
      Syllable {
        seconds: 0.6,
        pitch: [3600, 3300, 3000],
        wobble: 0.12,
        flutter: 0.9,
        rate: 22.0,
        loudness: 0.8,
      },
    ]
    // Rib-bit.
    :frog => [
      Syllable {
        seconds: 0.2,
        pitch: [45, 55, 60],
        source: :mouth([500, 650, 700], [1500, 1900, 2100]),
        rest: 0.05,
      },
      Syllable {
        seconds: 0.13,
        pitch: [80, 100, 90],
        source: :mouth([650, 800, 750], [2000, 2300, 2200]),
        rest: 0.35,
      },
    ]
    // Ah-woooo.
    :wolf => [
      Syllable {
        seconds: 2.2,
        pitch: [280, 520, 340],
        source: :mouth([650, 480, 350], [1100, 850, 700]),
        breath: 0.03,
        wobble: 0.012,
        rate: 5.0,
        attack: 0.2,
        rest: 0.15,
      },
    ]
    // A roar, and then two grunts.
    :lion => [
      Syllable {
        seconds: 1.4,
        pitch: [90, 170, 65],
        source: :mouth([300, 620, 300], [750, 1100, 700]),
        breath: 0.55,
        flutter: 0.6,
        rate: 27.0,
        attack: 0.25,
        rest: 0.15,
      },
      Syllable {
        seconds: 0.25,
        pitch: [90, 100, 60],
        source: :mouth([300, 420, 280], [700, 850, 650]),
        breath: 0.5,
        loudness: 0.6,
        rest: 0.15,
        repeats: 2,
      },
    ]
    // Hiss.
    :snake => [
      Syllable {
        seconds: 1.0,
        pitch: [100, 100, 100],
        source: :mouth([4200, 5200, 4600], [5500, 6200, 5800]),
        breath: 1.0,
        attack: 0.3,
        loudness: 0.6,
        rest: 0.15,
      },
    ]
    // A buzz that flies past.
    :bee => [
      Syllable {
        seconds: 2.1,
        pitch: [235, 245, 200],
        source: :mouth([700, 1300, 650], [2300, 3300, 2200]),
        wobble: 0.04,
        flutter: 0.3,
        rate: 3.0,
        attack: 0.45,
        loudness: 0.8,
      },
    ]
  }
}
