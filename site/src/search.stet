// A search of the order of play, which is made of phrases and other words.
import text_search
import ./listing { Line }
import ./rules/fixtures { Fixture }

// "Team 1", "Court 1", "Group A" or "#1". Like a fixture's numbers, these count from 0.
type Phrase = team(Int) | court(Int) | group(Int) | number(Int)

// `words` has what's left of the search without its phrases.
pub type Search { phrases: List<Phrase>, words: List<Text> }

pub fn Search.new(typed: Str) -> Search {
  folded = text_search.fold(typed)
  words = folded.words().list()
  var phrases = List<Phrase>(), others = List<Text>(), at = 0
  while at < words.size {
    if read_phrase(words[at..]) is some((phrase, length)) {
      phrases.push(phrase)
      at += length
    } else {
      others.push(without_separators(words[at]))
      at += 1
    }
  }

  Search { phrases, words: others }
}

// The phrase that `words` begin with, and how many of them it takes.
fn read_phrase(words: [Str]) -> (Phrase, Int)? {
  match words {
    ["team", number, ..] => (:team(try read_number(number)), 2)
    ["court", number, ..] => (:court(try read_number(number)), 2)
    ["group", letter, ..] if letter.size == 1 and letter[0] is 'a'..='z' => {
      (:group(letter[0] - 'a'), 2)
    }
    else => (:number(try read_number(try words[0].strip_prefix("#"))), 1)
  }
}

fn read_number(word: Str) -> Int? { (try word.parse_digits(10)) - 1 }

// A row writes 1234 plainly, but it may be typed as "1,234" or "1.234".
fn without_separators(word: Str) -> Text {
  var kept = List<u8>()
  for at, byte in word.bytes {
    next = word.bytes[at + 1..min(at + 4, word.size)]
    is_separator = byte is ',' | '.' and next.size == 3 and next.all(it => it.is_digit())
    if not is_separator { kept.push(byte) }
  }

  kept.utf8_lossy()
}

// The rows of those `fixtures` that answer every phrase and every word.
pub fn Search.find_in(self, fixtures: [Fixture]) -> List<Line> {
  lines = fixtures.filter(fixture => @phrases_allow(fixture)).map(fixture => Line(fixture))
  if @words.is_empty() { lines } else { lines.filter(line => @words_allow(line)) }
}

fn Search.words_allow(self, line: Line) -> Bool {
  text = text_search.fold(line.cells().join(" "))
  @words.all(word => text.contains(word))
}

fn Search.phrases_allow(self, fixture: Fixture) -> Bool {
  game = fixture.game
  @phrases.all(phrase => match phrase {
    :team(team) => game.has(:team(team))
    :court(court) => fixture.court == court
    :group(group) => game.stage == :group(group)
    :number(number) =>
      fixture.number == number or game.has(:winner(number)) or game.has(:loser(number))
  })
}

test "a word that doesn't complete a phrase stays a word" {
  for typed in [
    "team", "court one", "group 1", "group ab", "5 team", "team -1", "# 2", "#2a", "team5",
  ] {
    expect Search(typed).phrases.is_empty() and Search(typed).words.join(" ") == typed
  }

  search = Search(" Sunday  TEAM team\u{a0}12 v #3\tgroup B")
  expect search.phrases == [:team(11), :number(2), :group(1)]
  expect search.words == ["sunday", "team", "v"]
}

test without_separators {
  "1,234"  => "1234"
  "#2.017" => "#2017"
  "12,34"  => "12,34"
  "1234,"  => "1234,"
  "fi,nal" => "fi,nal"
}
