// The five Mulligans, in the order of their greens. `Int(member)` is the index of that one's ball.
pub table Member | title: Str | instrument: Str | home: Str {
  marge          | "Marge"    | "vocals"        | "Dune Bay"
  dex            | "Dex"      | "drums"         | "Downtown"
  ola            | "Ola"      | "bass"          | "High Farm"
  juno           | "Juno"     | "keys"          | "The Lakes"
  rory           | "Rory"     | "guitar"        | "Far North"
}

// Gives "Dex", "Dex and Ola" or "Dex, Ola and Juno".
pub fn names(members: [Member]) -> Text {
  last = members.last() else return "Nobody"
  others = members[..members.size - 1].map(member => member.title)
  if others.is_empty() { last.title } else { "{others.join(", ")} and {last.title}" }
}

expect names([:dex]) == "Dex"
expect names([:dex, :ola, :juno]) == "Dex, Ola and Juno"
