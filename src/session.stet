// The path being built, and what each line that the operator enters does to it.
import ./completion
import ./hop { Hop }
import ./network { Network }
import ./review
import ./route { Accepted }

pub type Session { pub readonly net: Network, pub readonly hops: List<Hop> = [] }

pub type Reply = shown(Text) | finished(Accepted) | quit

// An entry that was refused, and why.
pub data Mistake { message: Text }

const help = """
  Type hops, such as K1ABC AREA-2, to add them to the end of the path.
    Tab         complete a heard station or an alias
    /find TEXT  list the stations and aliases that match, or all of them
    /undo       remove the last hop
    /clear      remove all the hops
    /done       finish the path, as an empty line does
    /quit       leave without a path
  """

pub fn Session.new(take net: Network) -> Session { Session { net } }

pub fn Session.enter(edit self, line: Str) -> Reply {
  // A path is finished only as it stands, and only within the network's ceiling.
  claim if succeeds and result is :finished(path) {
    path.hops == old @hops and route.hops_consumed(path.hops) <= @net.ceiling
  }

  // A refused entry adds nothing, not even the hops before its mistake.
  claim if fails { @hops == old @hops }
  claim identical(@net, old @net)

  entry = line.upper_ascii()
  match entry.words().list() {
    [] | ["/DONE"] => return :finished(@finish())
    ["/QUIT"] => return :quit
    ["/HELP"] => return :shown(help)
    ["/FIND"] => return :shown(@find(""))
    ["/FIND", typed] => return :shown(@find(typed))
    ["/UNDO"] => _ = @hops.pop()
    ["/CLEAR"] => @hops.clear()
    [first, ..] if first.starts_with("/") => fail Mistake { message: "No such command. Try /help." }
    else => @hops.append(@parse_hops(entry))
  }

  :shown(review.describe(@hops, @net))
}

fn Session.parse_hops(self, entry: Str) -> List<Hop> {
  words = entry.split_in(hop.separators).filter(word => not word.is_empty())
  words.map(word => @net.parse_hop(word) catch e {
    why: Text = match e {
      hop.Problem(problem) => problem.message
      network.UnknownName(_) => "it isn't an honored alias, a heard station or a callsign"
    }

    fail Mistake { message: "Can't use {word}: {why}." }
  })
}

fn Session.find(self, typed: Str) -> Text {
  names = completion.matches(typed, @net)
  if names.is_empty() { "Nothing matches." } else { names.map(name => "  {name}").join("\n") }
}

fn Session.finish(self) -> Accepted {
  route.accept(@hops, @net.ceiling) catch refusal {
    why: Text = match refusal {
      :empty => "it has no hops"
      :over_ceiling => "it takes {route.total(@hops)} hops, and the ceiling is {@net.ceiling}"
      :unreachable_station => "it has a station after an alias that has run out"
    }

    fail Mistake { message: "The path is refused: {why}." }
  }
}
