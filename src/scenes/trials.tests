// Building, listing and assessing trial packages.
import json
import server/scenarios { Reply }
import ../fixtures { bonus, sample_books, sell, sign, term }
import ../main { with_server }
import ../outlook { Cap }
import ./club { Club, build, conflict, draft, revision, set_up_club, set_up_january }

with scenarios

fn paths_in(page: Reply) -> List<Text> {
  List.filled_by(page.int_at("packages.size"), i => "/packages/{page.text_at("packages.{i}.id")}")
}

test "building, revising and discarding a trial never changes the real books" {
  with_server(() => {
    analyst = set_up_club().analyst
    real = (analyst.get("/headroom").body, analyst.get("/players").body)
    path = build(analyst, [sign("bo", 900, term("2027-01", "2029-06", 50))])
    expect (analyst.get("/headroom").body, analyst.get("/players").body) == real

    expect analyst.put(path, revision([sell("ade", "2027-01", 5)])).int_at("version") == 2
    expect analyst.get(path).json_at("moves")
      == `[{"type":"sell","player":"ade","month":"2027-01","price":5}]`
    expect (analyst.get("/headroom").body, analyst.get("/players").body) == real

    expect analyst.delete(path).status() == 204
    expect analyst.get(path).status() == 404
    expect (analyst.get("/headroom").body, analyst.get("/players").body) == real
  })
}

test "a package with a move that can't be made is refused, with the reason" {
  with_server(() => {
    analyst = set_up_club().analyst
    bad = [bonus("ade", "2027-01", 1), sell("bo", "2027-01", 5)]
    for reply in [
      analyst.post("/packages", draft(bad)),
      analyst.put(build(analyst, []), revision(bad)),
    ] {
      expect conflict(reply) == "no_such_player"
      expect reply.text_at("message") == "moves[1] is for a player who isn't in the books"
    }
  })
}

test "a trial is assessed against the books as they are now" {
  with_server(() => {
    Club { finance, analyst, director, .. } = set_up_club()
    path = "{build(analyst, [bonus("ade", "2027-01", 40)])}/assessment"
    first = director.get(path)
    expect first.json_at("fits") == "false" and first.int_at("periods.size") == 3
    expect first.json_at("periods.2.relegated")
      == `{"permitted_loss":130,"headroom_before":36,"headroom":-4}`

    expect finance.put("/cap", json.encode(Cap { ..sample_books().cap, max_loss: 154 })).status()
      == 204
    expect director.get(path).json_at("fits") == "true"

    expect finance.put("/cap", json.encode(Cap { ..sample_books().cap, current_season: 2027 }))
        .status()
      == 204
    expect conflict(director.get(path)) == "season_closed"
  })
}

test "packages are listed newest first, 50 to a page unless a limit of up to 200 is given" {
  with_server(() => {
    analyst = set_up_january().analyst
    newest_first = List.filled_by(51, _ => build(analyst, [])).reversed()
    first = analyst.get("/packages")
    expect paths_in(first) == newest_first[..50]
    expect paths_in(analyst.get("/packages?from={first.text_at("next")}")) == newest_first[50..]

    all = analyst.get("/packages?limit=200")
    expect paths_in(all) == newest_first and all.json_at("next") == "null"
    for limit in [0, 201] {
      expect analyst.get("/packages?limit={limit}").status() == 400
    }
  })
}
