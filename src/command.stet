// Reads a player's line as a command. Every number's range is checked here.
import ./name { Name }
import ./refusal { Refusal }

pub type Command = help | quit | weather | join(name: Name, key: Text?)

table Verb | arguments: Str = "" | purpose: Str {
  weather  | ""                  | "show when the gusts come"
  join     | "NAME [KEY]"        | "take a new name, or come back to yours"
  help     | ""                  | "show this list"
  quit     | ""                  | "leave"
}

fn Verb.usage(self) -> Text { "{@name} {@arguments}".trim_end() }

pub fn help() -> Text {
  Verb.all.map(verb => "  {verb.usage().pad_end(28)}{verb.purpose}").join("\n")
}

// Returns none if the line doesn't begin with a command's name, and is refused if the rest of it is
// wrong. Capitals make no difference.
pub fn parse(line: [u8]) -> Command? fails Refusal {
  text = (try line.utf8()).lower_ascii()
  words = text.words().list()
  verb = try Verb.from_name(try words.first())
  match (verb, words[1..]) {
    (:help, _) => :help
    (:quit, []) => :quit
    (:weather, []) => :weather
    (:join, [name]) => :join(parse_name(name), none)
    (:join, [name, key]) => :join(parse_name(name), key)
    else => fail Refusal { reason: "Type it as: {verb.usage()}" }
  }
}

fn parse_name(word: Str) -> Name {
  Name.of(word) else fail Refusal { reason: "A name is 1 to 16 letters, digits or dashes." }
}
