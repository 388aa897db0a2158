// Which player a trial means, when his id is shared or used again.
import json
import server/scenarios { kill, start }
import ../fixtures { bonus, borrow, sell, sign, until_june }
import ../main { with_server }
import ../moves { Move }
import ../player { LoanIn, Player }
import ./bodies { changed }
import ./club { Club, build, commit, headroom, revision, set_up_january }

with scenarios

type Arrival = entered_as_bought | entered_as_borrowed | borrowed_in_a_package
type Plan = signing | sale

// `turn_over` deletes bo if he's in the books, and otherwise gives his id to someone new.
type Event = turn_over(Arrival) | correct | save(Plan) | revise(Plan) | crash

fn add_bo(club: Club, arrival: Arrival) {
  match arrival {
    :entered_as_bought => club.enter("bo", "Bo", 1)
    :entered_as_borrowed => {
      loan_in = LoanIn { fee: 1, contract: until_june() }
      record = json.encode(Player { name: "Bo", fee: none, contract: none, loan_in })
      expect club.finance.put("/players/bo", record).status() == 201
    }
    :borrowed_in_a_package => club.make([borrow("bo", 1, until_june(), "Bo")])
  }
}

fn Plan.moves(self) -> List<Move> {
  move = match self {
    :signing => sign("bo", 1, until_june(), name: "Bo")
    :sale => sell("bo", "2027-03", 1)
  }

  [bonus("ade-okoro", "2027-01", 1), move]
}

// What a new package would be refused for, given how the bo in the books came there.
table refusal_of(plan: Plan, bo: Arrival?) -> Text? {
  :signing | some(:entered_as_bought) => "player_exists"
  :signing | _                        => none
  :sale    | some(:entered_as_bought) => none
  :sale    | some(_)                  => "not_owned"
  :sale    | none                     => "no_such_player"
}

test "a signing doesn't buy a borrowed player who has his id and another name" {
  with_server(() => {
    club = set_up_january()
    john = sign("j-smith", 14_000_000, until_june(), name: "John Smith")
    path = build(club.analyst, [john])
    club.make([borrow("j-smith", 10_000_000, until_june(4_000_000), "James Smith")])
    record = club.finance.get("/players/j-smith").body

    expect club.obstacle(path) == "player_exists" and club.refusal([john]) == "player_exists"
    expect club.finance.get("/players/j-smith").body == record
    expect headroom(club.director, 2027).worse() == 3_000_000

    james = sign("j-smith", 14_000_000, until_june(), name: "James Smith")
    expect club.analyst.put(path, revision([james])).status() == 200
    expect commit(club.director, path, 2).status() == 200
    expect headroom(club.director, 2027).worse() == 1_000_000
  })
}

test "a trial for a deleted player doesn't act on whoever has his id now, until it's revised" {
  with_server(() => {
    club = set_up_january()
    club.enter("j-smith", "John Smith", 2_000_000)
    moves = [sell("j-smith", "2027-03", 3_000_000)]
    path = build(club.analyst, moves)
    expect club.finance.delete("/players/j-smith").status() == 204
    club.enter("j-smith", each("John Smith", "James Smith"), 5_000_000)
    expect club.obstacle(path) == "no_such_player"

    kill()
    start([])
    expect club.obstacle(path) == "no_such_player"
    expect headroom(club.director, 2027).worse() == 10_000_000
    expect club.analyst.put(path, revision(moves)).status() == 200
    expect commit(club.director, path, 2).status() == 200
    expect headroom(club.director, 2027).worse() == 13_000_000
  })
}

test "a correction or a committed deal doesn't make a player someone else" {
  with_server(() => {
    club = set_up_january()
    club.enter("j-smith", "John Smith", 2_000_000)
    path = build(club.analyst, [sell("j-smith", "2027-03", 3_000_000)])
    record = club.finance.get("/players/j-smith").body
    corrected = changed(changed(record, "name", "James Smith"), "fee", 5_000_000)
    expect club.finance.put("/players/j-smith", corrected).status() == 200
    if each(false, true) { club.make([bonus("j-smith", "2027-01", 0)]) }

    expect commit(club.director, path).status() == 200
    expect headroom(club.director, 2027).worse() == 13_000_000
  })
}

// Rule 13. Every bo has the same name, and is known here by the event that brought him.
test "however an id changes hands, a trial acts only on the player it was saved for" (
  events: [Event; 20],
) {
  set_time_limit(5m)
  with_server(() => {
    club = set_up_january()
    var bo: Arrival? = none, latest = -1, trials = List<(Plan, Text, Int?)>()
    for at, event in events {
      match event {
        :turn_over(arrival) => if bo is none {
          add_bo(club, arrival)
          bo = arrival
          latest = at
        } else if bo != :borrowed_in_a_package {
          expect club.finance.delete("/players/bo").status() == 204
          bo = none
        }
        :correct => if bo is not none {
          expect club.finance.put("/players/bo", club.finance.get("/players/bo").body).status()
            == 200
        }
        :save(plan) => if refusal_of(plan, bo) is none {
          trials.push((plan, build(club.analyst, plan.moves()), bo.map(_ => latest)))
        }
        :revise(plan) => if refusal_of(plan, bo) is none and trials.pop() is some((_, path, _)) {
          version = club.analyst.get(path).int_at("version")
          expect club.analyst.put(path, revision(plan.moves(), version)).status() == 200
          trials.push((plan, path, bo.map(_ => latest)))
        }
        :crash => {
          kill()
          start([])
        }
      }

      for (plan, path, saved_for) in trials {
        is_replaced = saved_for is some(meant) and meant != latest
        expected: Text? = if is_replaced { "no_such_player" } else { refusal_of(plan, bo) }
        if expected is some(code) {
          expect club.obstacle(path) == code
        } else {
          expect club.director.get("{path}/assessment").status() == 200
        }
      }
    }
  })
}
