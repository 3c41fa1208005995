// Reads a player's line as a request.
import ./cloth { Shade }
import ./drawing { Ink }
import ./grid { Area, Row }
import ./motion { Chore, Vote }
import ./names { Name }
import ./notebook { Step }
import ./patterns { Pattern }
import ./pictures { Picture }
import ./refusal { Refusal }

pub type Request = help | quit | join(name: Name, key: Text?) | view(View) | action(Action)

pub type View =
  | bench
  | banner(owner: Name, title: Name)
  | banners(owner: Name?)
  | vat
  | queue
  | who
  | patterns
  | plan
  | gallery

pub type Action =
  | new(title: Name)
  | use(title: Name)
  | discard(title: Name)
  | step(Step)
  | rinse
  | queue(depth: Row)
  | unqueue
  | target(Picture)
  | sketch(Shade, Area)
  | next
  | undo
  | finish
  | propose(Chore)
  | vote(Vote, Chore?)
  | say(Text)
  | set_ink(Ink)

// Every command, in the order that `help` lists them.
pub table Verb | form: Str              | purpose: Str {
  join         | "join NAME [KEY]"      | "come into the yard, or come back with your key"
  new          | "new TITLE"            | "put a white banner on your bench"
  use          | "use TITLE"            | "put another of your banners on the bench"
  look         | "look [DYER TITLE]"    | "see the banner on your bench, or anyone's"
  banners      | "banners [DYER]"       | "list your banners, or anyone's"
  paste        | "paste SQUARES"        | "block squares from the dye, as in: paste c4 a1-d3"
  scrape       | "scrape SQUARES"       | "take paste off, as in: scrape all"
  dip          | "dip DEPTH"            | "lower the bottom DEPTH rows into the vat, for one layer"
  hang         | "hang"                 | "air the green layer on the line, until it turns blue"
  rinse        | "rinse"                | "wash off a layer that's still green"
  queue        | "queue [DEPTH]"        | "book a dip and hang for your turn, or see who is waiting"
  unqueue      | "unqueue"              | "give up your place in the queue"
  patterns     | "patterns"             | "open the pattern book"
  target       | "target PATTERN"       | "aim for a pattern, or for 9 rows of 13 shades"
  sketch       | "sketch SHADE SQUARES" | "draw on the target, in a shade from 0 to 4"
  plan         | "plan"                 | "ask the notebook how to reach the target"
  next         | "next"                 | "do the first step of that plan"
  undo         | "undo"                 | "take back your last paste, scrape, target or sketch"
  finish       | "finish"               | "wash off the paste, and hang the banner in the gallery"
  gallery      | "gallery"              | "see the latest finished banners"
  vat          | "vat"                  | "see how the vat is doing"
  feed         | "feed"                 | "ask the yard to fill the vat with dye"
  rest         | "rest"                 | "ask the yard to close the vat until its air clears"
  yes          | "yes [feed|rest]"      | "vote for what was asked"
  no           | "no [feed|rest]"       | "vote against it"
  say          | "say WORDS"            | "talk to the yard"
  who          | "who"                  | "see who is at work"
  color        | "color on|off"         | "see real blues, if your terminal has 256 colors"
  discard      | "discard TITLE"        | "throw one of your banners away for good"
  help         | "help"                 | "show this list"
  quit         | "quit"                 | "leave the yard"
}

// Upper and lower case are the same, except in what a dyer says.
pub fn parse(line: Str) -> Request fails Refusal {
  lowered = line.lower_ascii()
  words = lowered.words().list()
  word = words.first() else fail Refusal.unknown_command
  verb = Verb.from_name(word) else fail Refusal.unknown_command
  match (verb, words[1..]) {
    (:join, [name]) => :join(parse_name(name), none)
    (:join, [name, key]) => :join(parse_name(name), key)
    (:new, [title]) => :action(:new(parse_name(title)))
    (:use, [title]) => :action(:use(parse_name(title)))
    (:look, []) => :view(:bench)
    (:look, [owner, title]) => :view(:banner(parse_name(owner), parse_name(title)))
    (:banners, []) => :view(:banners(none))
    (:banners, [owner]) => :view(:banners(parse_name(owner)))
    (:paste, [_, ..]) => :action(:step(:paste(parse_area(words[1..]))))
    (:scrape, [_, ..]) => :action(:step(:scrape(parse_area(words[1..]))))
    (:dip, [depth]) => :action(:step(:dip(parse_depth(depth))))
    (:hang, []) => :action(:step(:hang))
    (:rinse, []) => :action(:rinse)
    (:queue, []) => :view(:queue)
    (:queue, [depth]) => :action(:queue(parse_depth(depth)))
    (:unqueue, []) => :action(:unqueue)
    (:patterns, []) => :view(:patterns)
    (:target, [_, ..]) => :action(:target(parse_picture(words[1..])))
    (:sketch, [shade, _, ..]) => :action(:sketch(parse_shade(shade), parse_area(words[2..])))
    (:plan, []) => :view(:plan)
    (:next, []) => :action(:next)
    (:undo, []) => :action(:undo)
    (:finish, []) => :action(:finish)
    (:gallery, []) => :view(:gallery)
    (:vat, []) => :view(:vat)
    (:feed, []) => :action(:propose(:feed))
    (:rest, []) => :action(:propose(:rest))
    (:yes, []) => :action(:vote(:yes, none))
    (:yes, [chore]) => :action(:vote(:yes, parse_chore(chore, verb)))
    (:no, []) => :action(:vote(:no, none))
    (:no, [chore]) => :action(:vote(:no, parse_chore(chore, verb)))
    (:say, [_, ..]) => :action(:say(parse_speech(line.trim()[word.size..].trim())))
    (:who, []) => :view(:who)
    (:color, ["on"]) => :action(:set_ink(:color))
    (:color, ["off"]) => :action(:set_ink(:plain))
    (:discard, [title]) => :action(:discard(parse_name(title)))
    (:help, []) => :help
    (:quit, []) => :quit
    else => fail Refusal.usage(verb.form)
  }
}

fn parse_name(word: Str) -> Name { Name.of(word) else fail Refusal.bad_name }

fn parse_area(words: [Str]) -> Area { grid.parse_area(words) else fail Refusal.bad_squares }

fn parse_depth(word: Str) -> Row {
  Row.of(word.to_int() else fail Refusal.bad_depth) else fail Refusal.bad_depth
}

fn parse_shade(word: Str) -> Shade {
  Shade.of(word.to_int() else fail Refusal.bad_shade) else fail Refusal.bad_shade
}

fn parse_chore(word: Str, verb: Verb) -> Chore {
  Chore.from_name(word) else fail Refusal.usage(verb.form)
}

fn parse_picture(words: [Str]) -> Picture {
  if words is [name] and Pattern.from_name(name) is some(pattern) { return pattern.picture() }
  pictures.parse(words) else fail Refusal.bad_picture
}

// With a control character, such as CR, what one dyer says could pass for another's words.
fn parse_speech(words: Str) -> Text {
  for character in words.chars {
    if character.is_unsafe_to_print() { fail Refusal.unspeakable }
  }

  words
}

// Writes a step as the command that does it.
pub fn write_step(step: Step) -> Text {
  match step {
    :scrape(area) => "scrape {grid.write_area(area)}"
    :paste(area) => "paste {grid.write_area(area)}"
    :dip(depth) => "dip {depth}"
    :hang => "hang"
  }
}
