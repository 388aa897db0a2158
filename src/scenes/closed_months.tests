// Rule 8: no package is dated before the current month.
import server/scenarios { kill, start }
import ../fixtures { bonus, readme_books, readme_swap }
import ../main { with_server }
import ./bodies { added, raw }
import ./club { Club, build, commit, conflict, draft, readme_cap, revision, set_month, set_up_club }

with scenarios

test "a sale can't be backdated to erase wages that have been paid" {
  with_server(() => {
    Club { finance, analyst, .. } = set_up_club(readme_books())
    set_month(finance, "2027-01")
    path = build(analyst, readme_swap("2027-01", 0))
    expect analyst.get("{path}/assessment").int_at("sales.0.lowest_price") == 16_500_000

    was = (analyst.get("/packages").body, analyst.get(path).body)
    for (sold_in, code) in [
      ("2026-12", "month_closed"),
      ("2026-07", "month_closed"),
      ("2026-06", "season_closed"),
    ] {
      backdated = readme_swap(sold_in, 0)
      for reply in [
        analyst.post("/packages", draft(backdated)),
        analyst.put(path, revision(backdated)),
      ] {
        expect conflict(reply) == code
      }
    }

    expect (analyst.get("/packages").body, analyst.get(path).body) == was
  })
}

test "a trial that the month has overtaken is refused, and a committed package keeps its figures" {
  with_server(() => {
    Club { finance, analyst, director, .. } = set_up_club(readme_books())
    set_month(finance, "2027-01")
    path = build(analyst, readme_swap("2027-01", 0))
    expect analyst.put(path, revision(readme_swap("2027-01", 16_500_000))).status() == 200
    shown = director.get("{path}/assessment").body

    set_month(finance, "2027-02")
    for reply in [director.get("{path}/assessment"), commit(director, path, 2)] {
      expect conflict(reply) == "month_closed"
    }

    set_month(finance, "2027-01")
    expect commit(director, path, 2).status() == 200

    later = readme_cap(2026, `"seasons_down":[2026],"current_month":"2027-02"`)
    expect finance.put("/cap", later).status() == 204
    kill()
    start([])
    expect director.get("/cap").body == later
    expect director.get("{path}/assessment").body == shown
  })
}

test "a closed month stops neither finance's correction, nor an author's revision or discard" {
  with_server(() => {
    Club { finance, analyst, .. } = set_up_club(readme_books())
    moves = [bonus("ade-okoro", "2026-07", 1)]
    (revised, discarded) = (build(analyst, moves), build(analyst, moves))
    set_month(finance, "2027-06")
    expect analyst.put(revised, revision([bonus("ade-okoro", "2027-06", 1)])).status() == 200
    expect analyst.delete(discarded).status() == 204

    record = finance.get("/players/ade-okoro").body
    sold = added(record, "sale", raw(`{"month":"2026-08","price":1}`))
    expect finance.put("/players/ade-okoro", sold).text_at("sale.month") == "2026-08"
  })
}
