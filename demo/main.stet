// Works out how a league table was sorted, and adds some latecomers to it.

import howsorted { Addition, Explanation, SortKey, explain }

data Player { name: Text, club: Text, rating: Int?, joined: Int }

fn name(player: Player) -> Str { player.name }
fn club(player: Player) -> Str { player.club }
fn rating(player: Player) -> Int? { player.rating }
fn joined(player: Player) -> Int { player.joined }

fn print_chains(found: Explanation<Player>) {
  if found.chains.is_empty() { Console.print("  no chain fits") }
  for chain in found.chains {
    Console.print("  {chain}")
    for step in chain.steps {
      Console.print(
        "    {step.name}: decides {step.decided}, ties {step.ties}, strays {step.strays}"
      )
    }
  }
}

fn print_place(found: Explanation<Player>, player: Player) {
  match found.place(player) {
    :at(index) => Console.print("{player.name} belongs at {index}")
    :unexplained => Console.print("{player.name} has no known place")
    :ambiguous(candidates) => {
      Console.print("{player.name}'s place is ambiguous:")
      for candidate in candidates {
        for at in candidate.chains { Console.print("  {candidate.index} by {found.chains[at]}") }
      }
    }
  }
}

fn print_addition(added: Addition<Player>, latecomers: [Player]) {
  Console.print("  {added.rows.map(player => player.name).join(" ")}")
  for at, entry in added.report {
    outcome = if entry.position is some(position) { "at {position}" } else { "held back" }
    doubt = match entry.doubt {
      none => ""
      some(:unexplained) => ", and no chain fits"
      some(:ambiguous(candidates)) =>
        ", and could go at any of {candidates.map(place => place.index)}"
      some(:disputed(index)) => ", and its order among those at {index} is disputed"
    }

    Console.print("  {latecomers[at].name} is {outcome}{doubt}")
  }
}

fn main() {
  keys = [
    SortKey.by("name", name),
    SortKey.by("club", club),
    SortKey.by_optional("rating", rating),
    SortKey.by("joined", joined),
  ]

  var players: List<Player> = [
    Player { name: "Wen", club: "East", rating: 1900, joined: 2021 },
    Player { name: "Ada", club: "East", rating: 1700, joined: 2018 },
    Player { name: "Tom", club: "East", rating: 1700, joined: 2023 },
    Player { name: "Eve", club: "East", rating: none, joined: 2020 },
    Player { name: "Bo", club: "North", rating: 2100, joined: 2019 },
    Player { name: "Sam", club: "North", rating: 1800, joined: 2024 },
    Player { name: "Kim", club: "West", rating: 2000, joined: 2017 },
    Player { name: "Ida", club: "West", rating: 1500, joined: 2022 },
  ]

  found = explain(players, keys)
  Console.print("As it arrived:")
  print_chains(found)
  print_place(found, Player { name: "Joy", club: "North", rating: 1950, joined: 2026 })
  print_place(found, Player { name: "Max", club: "East", rating: 1700, joined: 2026 })

  latecomers = [
    Player { name: "Lou", club: "West", rating: 1600, joined: 2026 },
    Player { name: "Max", club: "East", rating: 1700, joined: 2026 },
    Player { name: "Zoe", club: "South", rating: 1400, joined: 2025 },
    Player { name: "Ann", club: "South", rating: 1400, joined: 2026 },
    Player { name: "Pat", club: "West", rating: 1650, joined: 2025 },
  ]

  Console.print("With a batch added carefully:")
  print_addition(found.add(latecomers), latecomers)
  Console.print("With the same batch added by a guess, which may be wrong:")
  print_addition(found.add_guessing(latecomers), latecomers)

  players.swap(6, 7)
  Console.print("With the last two rows swapped, and one stray allowed:")
  print_chains(explain(players, keys, max_strays: 1))
}
