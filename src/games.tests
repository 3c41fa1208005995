// Random games, for tests that hold the yard to a rule or a model.
import ./names { Name }

// For a test that generates moves of its own kind.
pub type Player = ann | bob | cat

// What a test's games are made of. A command that's listed twice comes up twice as often.
pub data Game { dyers: List<Name>, max_pause_seconds: Int, commands: List<Text> }

// Each number picks one of a game's choices, so a test can generate any.
pub data Move { pause: Int, dyer: Int, command: Int }

// Returns how long to wait, and then who sends which line.
pub fn Game.pick(self, move: Move) -> (Duration, Name, Text) {
  pause = move.pause.floor_mod(@max_pause_seconds + 1) * 1s
  dyer = @dyers[move.dyer.floor_mod(@dyers.size)]
  (pause, dyer, @commands[move.command.floor_mod(@commands.size)])
}
