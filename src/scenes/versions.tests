// Rule 6: a commit, a revision or a correction acts only on the version that its sender read.
import json
import tasks
import server/scenarios { kill, start }
import ../fixtures { bonus, sample_books, sell, sign, term, until_june }
import ../main { with_server }
import ../player { Player }
import ./bodies { changed, null, without }
import ./club {
  Club, build, clear_history, commit, conflict, draft, headroom, hire, revision, set_up_club,
  set_up_january,
}

with scenarios

test "nobody acts on a version that they haven't seen" {
  with_server(() => {
    Club { finance, analyst, director, .. } = set_up_club()
    (path, record) = (build(analyst, []), finance.get("/players/ade").body)
    expect analyst.put(path, revision([sell("ade", "2027-01", 5)])).status() == 200
    expect conflict(commit(director, path, 1)) == "stale_version"
    expect commit(director, path, 2).status() == 200
    expect conflict(finance.put("/players/ade", record)) == "stale_version"
  })
}

test "a correction to a deleted player doesn't overwrite whoever has his id now" {
  with_server(() => {
    Club { finance, analyst, director, .. } = set_up_club()
    stale = finance.get("/players/ade").body
    clear_history(finance, "/players/ade")
    expect finance.delete("/players/ade").status() == 204

    kill()
    start([])
    if each(true, false) {
      signing = build(analyst, [sign("ade", 30, term("2027-01", "2028-06"))])
      expect commit(director, signing).status() == 200
    } else {
      other = json.encode(Player { ..sample_books().squad["ade"], fee: 30 })
      expect finance.put("/players/ade", other).status() == 201
    }

    expect conflict(finance.put("/players/ade", stale)) == "stale_version"
    current = finance.get("/players/ade")
    expect current.int_at("fee") == 30
    expect finance.put("/players/ade", current.body).status() == 200
  })
}

test "a revision from an older copy doesn't overwrite newer work" {
  with_server(() => {
    analyst = set_up_january().analyst
    (path, signing) = (build(analyst, []), sign("bo", 1_000_000, until_june()))
    expect analyst.put(path, draft([signing])).status() == 400
    revised = analyst.put(path, revision([signing], 1))
    expect revised.int_at("version") == 2

    for version in [1, 3] {
      expect conflict(analyst.put(path, revision([], version, "Renamed"))) == "stale_version"
    }

    renamed = revision([], 2, "Renamed")
    for unversioned in [without(renamed, ["version"]), changed(renamed, "version", null())] {
      expect analyst.put(path, unversioned).status() == 400
    }

    expect analyst.get(path).body == revised.body
    expect analyst.put(path, renamed).int_at("version") == 3
    expect analyst.post("/packages", renamed).status() == 400
  })
}

test "a revision's version is tested after its author and any commit, and before its moves" {
  with_server(() => {
    Club { admin, analyst, director, .. } = set_up_club()
    (path, impossible) = (build(analyst, []), [sell("bo", "2027-01", 1)])
    (stale, unversioned) = (revision(impossible, 2), draft(impossible))
    expect conflict(analyst.put(path, stale)) == "stale_version"
    expect analyst.put(path, unversioned).status() == 400

    sent = each(stale, unversioned)
    expect hire(admin, "al", "analyst").0.put(path, sent).text_at("error") == "not_yours"
    expect commit(director, path).status() == 200
    expect conflict(analyst.put(path, sent)) == "committed"
  })
}

test "a revision that races with a commit is never committed" {
  with_server(() => {
    Club { analyst, director, .. } = set_up_club()
    path = build(analyst, [bonus("ade", "2027-01", 1)])
    statuses = simulate(only: [], () => tasks.map_index(2, i => {
      reply = if i == 0 {
        commit(director, path)
      } else {
        analyst.put(path, revision([bonus("ade", "2027-01", 9)]))
      }

      reply.status()
    }))

    expect statuses.sorted() == [200, 409]
    expect headroom(analyst, 2028).relegated == if statuses[0] == 200 { 35 } else { 36 }
  })
}

test "when revisions of the same copy race, only one is saved" {
  with_server(() => {
    analyst = set_up_club().analyst
    path = build(analyst, [])
    statuses = simulate(only: [], () => tasks.map_index(3, i => {
      analyst.put(path, revision([], 1, "Plan {i}")).status()
    }))

    expect statuses.sorted() == [200, 409, 409] and analyst.get(path).int_at("version") == 2
    expect statuses.find(200) is some(won) and analyst.get(path).text_at("name") == "Plan {won}"
  })
}
