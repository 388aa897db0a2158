// Finance's records of players: entering, correcting and deleting them.
import json
import server/scenarios
import ../fixtures {
  bonus, borrow, end_loan, extend, lend, sample_books, sell, sign, term, until_june,
}
import ../main { with_server }
import ../model
import ../player { LoanIn, Player }
import ../units { Pounds }
import ./bodies { added, changed, field_names, null, raw, subset, without }
import ./club {
  Club, build, clear_history, commit, conflict, headroom, hire, is_left_out, log_in, readme_cap,
  set_month, set_up_club, set_up_january,
}

with scenarios

// A record with something in each field.
fn full_record() -> Text {
  moves = [
    borrow("bo", 1, until_june()),
    sign("bo", 0, term("2027-04", "2028-06"), 1),
    extend("bo", term("2028-07", "2029-06")),
    bonus("bo", "2027-05", 1),
    lend("bo", "2027-07", "2027-12"),
    end_loan("bo", "2027-10"),
    sell("bo", "2029-01", 1),
  ]
  var books = sample_books()
  for move in moves {
    books = model.after_move(books, move) else panic("that move can be made")
  }

  json.encode(books.squad["bo"])
}

test "finance corrects the version of a player that it read, or removes him" {
  with_server(() => {
    Club { finance, analyst, .. } = set_up_club()
    corrected = changed(finance.get("/players/ade").body, "fee", 44)
    expect analyst.put("/players/ade", corrected).status() == 403
    expect finance.put("/players/ade", corrected).int_at("version") == 2
    expect conflict(finance.put("/players/ade", corrected)) == "stale_version"
    expect analyst.get("/players").int_at("players.0.fee") == 44

    clear_history(finance, "/players/ade")
    expect analyst.delete("/players/ade").status() == 403
    expect finance.delete("/players/ade").status() == 204
    expect finance.get("/players/ade").status() == 404
  })
}

test "a contract that makes no sense is refused, with the reason" {
  with_server(() => {
    finance = set_up_club().finance
    player = json.encode(sample_books().squad["ade"])
    backward = finance.put("/players/bo", changed(player, "contract.until", "2025-06"))
    expect backward.status() == 400 and backward.contains("can't end before it starts")

    sold_late = added(player, "sale", raw(`{"month":"2029-07","price":1}`))
    expect finance.put("/players/bo", sold_late).contains("must be sold while under contract")
    misspelt = added(without(player, ["extensions"]), "extension", raw("[]"))
    expect finance.put("/players/bo", misspelt).status() == 400
  })
}

test "a correction removes a share or a sale only if it says so" {
  with_server(() => {
    (club, path) = (set_up_january(sell_on_percent: 20), "/players/ade-okoro")
    club.make([sell("ade-okoro", "2027-01", 50_000_000)])
    record = club.finance.get(path).body
    for name in ["sell_on_percent", "sale"] {
      partial = without(record, [name])
      expect is_left_out(club.finance.put(path, partial), [name])
      stale = changed(partial, "version", 1)
      expect conflict(club.finance.put(path, stale)) == "stale_version"
      expect club.analyst.put(path, partial).status() == 403
    }

    expect club.finance.get(path).body == record
    expect headroom(club.director, 2027).worse() == 58_500_000
    too_dear = build(club.analyst, [sign("bo", 60_500_000, until_june())])
    expect conflict(commit(club.director, too_dear)) == "over_cap"

    unshared = club.finance.put(path, changed(record, "sell_on_percent", 0))
    expect unshared.status() == 200 and headroom(club.director, 2027).worse() == 60_500_000
    unsold = changed(without(unshared.body, ["sell_on_percent"]), "sale", null())
    expect club.finance.put(path, unsold).status() == 200
    expect headroom(club.director, 2027).worse() == 15_000_000
  })
}

// Rule 14. The record lacks some fields from the start, and each set of fields is left out in turn.
test "whatever a correction leaves out, the record loses nothing" {
  set_time_limit(5m)
  with_server(() => {
    (finance, names) = (set_up_club().finance, field_names(full_record()))
    lacks = each<List<Str>>(
      [],
      ["extensions", "bonuses", "sale", "loans_out", "sell_on_percent", "loan_in"],
      ["extensions", "bonuses", "sale", "loans_out", "sell_on_percent", "fee", "contract"],
    )
    var record = finance.put("/players/bo", without(full_record(), lacks)).body
    for mask in 0..1 << names.size {
      left_out = subset(names, mask)
      (sent, at_risk) = (without(record, left_out), left_out.filter(name => not lacks.has(name)))
      reply = finance.put("/players/bo", sent)
      if json.try_decode<Player>(sent) is none {
        expect reply.status() == 400
      } else if at_risk.is_empty() {
        expect without(reply.body, ["version"]) == without(record, ["version"])
        record = reply.body
      } else {
        expect is_left_out(reply, at_risk)
      }

      expect finance.get("/players/bo").body == record
    }
  })
}

test "a field that's sent replaces the old one whole, even with nothing" {
  with_server(() => {
    (finance, path) = (set_up_club().finance, "/players/bo")
    record = finance.put(path, full_record()).body
    resumed = finance.put(path, without(record, ["loans_out.0.ended"]))
    expect resumed.int_at("loans_out.size") == 1 and not resumed.contains("ended")

    nulled = each<List<Str>>(["sale", "loan_in"], ["sale", "fee", "contract"])
    emptied: List<Str> = ["extensions", "bonuses", "loans_out"]
    var blanked = changed(resumed.body, "sell_on_percent", 0)
    for name in nulled { blanked = changed(blanked, name, null()) }
    for name in emptied { blanked = changed(blanked, name, raw("[]")) }

    expect finance.put(path, blanked).status() == 200
    rest = without(resumed.body, nulled + emptied + ["sell_on_percent"])
    expect json.decode<Player>(finance.get(path).body) == json.decode<Player>(rest)
  })
}

test "a player who has closed months can be deleted only once his dates are corrected" {
  with_server(() => {
    (club, path) = (set_up_january(), "/players/ade-okoro")
    sale = raw(`{"month":"2026-12","price":0}`)
    sold = club.finance.put(path, added(club.finance.get(path).body, "sale", sale)).body
    expect conflict(club.finance.delete(path)) == "has_history"
    expect club.finance.get(path).body == sold
    expect headroom(club.director, 2027).worse() == 10_916_666
    too_dear = build(club.analyst, [sign("bo", 50_000_000, until_june())])
    expect conflict(commit(club.director, too_dear)) == "over_cap"

    corrected = changed(changed(sold, "sale", null()), "contract.from", "2027-01")
    expect club.finance.put(path, corrected).status() == 200
    expect club.finance.delete(path).status() == 204
    expect headroom(club.director, 2027).worse() == 58_000_000
  })
}

test "a player has history just if his contract or loan in starts before the current month" {
  with_server(() => {
    finance = hire(log_in("admin"), "fay", "finance").0
    current = each<Str?>(none, "2026-07", "2027-01")
    if current is not none { expect finance.put("/cap", readme_cap(2026)).status() == 204 }
    if current == "2027-01" { set_month(finance, "2027-01") }

    starts: List<Str?> = [none, "2026-06", "2026-07", "2026-12", "2027-01"]
    for i, bought in starts {
      for j, borrowed in starts {
        if bought is none and borrowed is none { continue }
        record = Player {
          name: "Bo",
          fee: bought.map(_ => Pounds(0)),
          contract: bought.map(from => term(from, "2027-06")),
          loan_in: borrowed.map(from => LoanIn { fee: 0, contract: term(from, "2027-06") }),
        }

        expect finance.put("/players/bo-{i}-{j}", json.encode(record)).status() == 201
        reply = finance.delete("/players/bo-{i}-{j}")
        if current is some(open)
            and [bought, borrowed].any(it => it is some(from) and from < open) {
          expect conflict(reply) == "has_history"
        } else {
          expect reply.status() == 204
        }
      }
    }
  })
}

test "a player in a committed package is refused for that before his history" {
  with_server(() => {
    club = set_up_january()
    club.make([bonus("ade-okoro", "2027-01", 1)])
    expect conflict(club.finance.delete("/players/ade-okoro")) == "in_a_package"
  })
}
