// Every pattern has a name. Some are the ones that jugglers use, and the rest are made up.
import ./pattern { Pattern }

data Entry { pattern: Pattern, name: Text }

fn entry(digits: Str, name: Str) -> Entry {
  Entry { pattern: Pattern.parse(digits) else panic("{digits} can't be juggled"), name }
}

const entries: List<Entry> = [
  entry("2", "The Hold"),
  entry("40", "Two in One Hand"),
  entry("330", "Missing Tooth"),
  entry("420", "The Yo-Yo"),
  entry("3", "The Cascade"),
  entry("42", "The Passenger"),
  entry("423", "The W"),
  entry("4440", "Leaky Fountain"),
  entry("55500", "The Flash"),
  entry("55050", "The Snake"),
  entry("60", "Three in One Hand"),
  entry("4", "The Fountain"),
  entry("53", "The Half Shower"),
  entry("534", "Leapfrog"),
  entry("53444", "Tennis"),
  entry("642", "The Staircase"),
  entry("55550", "The Empty Chair"),
  entry("5", "Five Cascade"),
  entry("64", "Three and Two"),
  entry("645", "The High W"),
  entry("753", "The Tower"),
  entry("6", "Six Fountain"),
  entry("75", "The Rainbow"),
  entry("756", "The Drawbridge"),
  entry("864", "Organ Pipes"),
  entry("7", "Seven Cascade"),
  entry("86", "Four and Three"),
  entry("975", "The Cathedral"),
  entry("8", "Eight Fountain"),
  entry("97", "The Great Wheel"),
  entry("9", "Full House"),
]

// The patterns that the book lists before anyone has found them, from the fewest marbles up.
pub const classics: List<Pattern> = entries.map(entry => entry.pattern)

const manners: List<Text> = [
  "Wobbly", "Dapper", "Sleepy", "Giddy", "Nimble", "Bashful", "Lopsided", "Stately", "Tipsy",
  "Restless", "Crafty", "Jaunty", "Dizzy", "Solemn", "Plucky", "Wayward", "Prancing", "Hasty",
  "Gallant",
]

const creatures: List<Text> = [
  "Heron", "Otter", "Badger", "Magpie", "Walrus", "Cricket", "Ferret", "Puffin", "Tortoise", "Hare",
  "Newt", "Goose", "Beetle", "Lobster", "Wren", "Camel", "Moth", "Toad", "Stoat", "Pelican", "Eel",
  "Mole", "Llama",
]

// A made-up name depends only on the pattern, so two people who find it will call it the same.
pub fn name_of(pattern: Pattern) -> Text {
  if entries.first_where(entry => entry.pattern == pattern) is some(known) { return known.name }

  var number = 0
  for trip in pattern.trips {
    number = (number * 10 + trip) % (manners.size * creatures.size)
  }

  "The {manners[number % manners.size]} {creatures[number % creatures.size]}"
}
