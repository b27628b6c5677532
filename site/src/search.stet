// Reads a search of the order of play, which is made of phrases and other words.
import text_search
import ./rules/fixtures { Fixture }

// "Team 1", "Court 1", "Group A" or "#1". Like a fixture's numbers, these count from 0.
type Phrase = team(Int) | court(Int) | group(Int) | number(Int)

// `words` has what's left of the search without its phrases.
pub type Search { phrases: List<Phrase>, pub readonly words: Text }

pub fn Search.new(typed: Str) -> Search {
  folded = text_search.fold(typed)
  words = folded.words().list()
  var phrases = List<Phrase>(), others = List<Text>(), at = 0
  while at < words.size {
    if read_phrase(words[at..]) is some((phrase, length)) {
      phrases.push(phrase)
      at += length
    } else {
      others.push(words[at])
      at += 1
    }
  }

  Search { phrases, words: others.join(" ") }
}

// The phrase that `words` begin with, and how many of them it takes.
fn read_phrase(words: [Str]) -> (Phrase, Int)? {
  match words {
    ["team", number, ..] => (:team(try read_number(number)), 2)
    ["court", number, ..] => (:court(try read_number(number)), 2)
    ["group", letter, ..] if letter.size == 1 and letter[0] is 'a'..='z' => {
      (:group(letter[0] - 'a'), 2)
    }
    else => (:number(try read_number(try words[0].strip_prefix("#"))), 1)
  }
}

fn read_number(word: Str) -> Int? { (try word.parse_digits(10)) - 1 }

pub fn Search.phrases_allow(self, fixture: Fixture) -> Bool {
  game = fixture.game
  @phrases.all(phrase => match phrase {
    :team(team) => game.has(:team(team))
    :court(court) => fixture.court == court
    :group(group) => game.stage == :group(group)
    :number(number) =>
      fixture.number == number or game.has(:winner(number)) or game.has(:loser(number))
  })
}

test "a word that doesn't complete a phrase stays a word" {
  for typed in [
    "team", "court one", "group 1", "group ab", "5 team", "team -1", "# 2", "#2a", "team5",
  ] {
    expect Search(typed).phrases.is_empty() and Search(typed).words == typed
  }

  search = Search(" Sunday  TEAM team\u{a0}12 v #3\tgroup B")
  expect search.phrases == [:team(11), :number(2), :group(1)] and search.words == "sunday team v"
}
