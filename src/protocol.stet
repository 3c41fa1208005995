// Reads a player's line as a request.
import ./names { Name }
import ./refusal { Refusal }

pub type Request = help | quit | join(name: Name, key: Text?)

// Every command, in the order that `help` lists them.
pub table Verb | form: Str         | purpose: Str {
  join         | "join NAME [KEY]" | "come into the yard, or come back with your key"
  help         | "help"            | "show this list"
  quit         | "quit"            | "leave the yard"
}

// Upper and lower case are the same.
pub fn parse(line: Str) -> Request fails Refusal {
  lowered = line.lower_ascii()
  words = lowered.words().list()
  word = words.first() else fail Refusal.unknown_command
  verb = Verb.from_name(word) else fail Refusal.unknown_command
  match (verb, words[1..]) {
    (:join, [name]) => :join(parse_name(name), none)
    (:join, [name, key]) => :join(parse_name(name), key)
    (:help, []) => :help
    (:quit, []) => :quit
    else => fail Refusal.usage(verb.form)
  }
}

fn parse_name(word: Str) -> Name { Name.of(word) else fail Refusal.bad_name }
