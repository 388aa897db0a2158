// The routes by which finance records and corrects players' contracts.
import error
import format { Flat }
import json { Json }
import server/http { Request, Response, SignedIn }
import server/verbs { Verbs }
import ./access
import ./left_out
import ./outlook { PlayerId }
import ./player { Player }
import ./state { PlayerRow }

pub fn add_routes(edit router: http.Router<Text>) {
  router.read("GET /players", list)
  router.read("GET /players/:id", show)

  // allow(mass-assignment): finance sets every field of a Player, and the server's are in PlayerRow
  router.write("PUT /players/:id", save)
  router.write("DELETE /players/:id", remove)
}

// A player's record, which can be read, edited and sent back. A new player is sent with version 0.
data Record is Json { version: Int = 0, player: Flat<Player> }

fn record_of(row: PlayerRow) -> Record { Record { version: row.version, player: Flat(row.player) } }

data Listed { id: Text, record: Flat<Record> }
data Players is Json { players: List<Listed> }

fn list(caller: SignedIn<Text>, request: Request) -> Players {
  access.view(caller, request, state => {
    rows = state.players.all().to_list()
    Players { players: rows.map(((id, row)) => Listed { id, record: Flat(record_of(row)) }) }
  })
}

fn show(caller: SignedIn<Text>, request: Request, id: Str) -> Record {
  access.view(caller, request, state => record_of(error.found(state.players.get(id))))
}

// The version keeps a correction from undoing a deal that was committed since the record was read.
fn save(
  caller: SignedIn<Text>,
  request: Request,
  id: PlayerId,
  body: http.Later<json.Doc>,
  sent: Record,
) -> Response {
  access.change(caller, request, (state, tx) => {
    access.permit(state, tx.user_id, :keep_books)
    was = state.players.get(id)
    (version, is_in_a_package) = (was?.version else 0, was?.is_in_a_package else false)
    if sent.version != version {
      fail error.conflict("the player's record is at version {version}", code: "stale_version")
    }

    if was is some(stored) {
      left_out.refuse_erasure(stored.player, sent.player.value, body.read())
    }

    row = PlayerRow { player: sent.player.value, version: state.next_version(id), is_in_a_package }
    state.put_player(id, row)
    http.json_of(if was is none { 201 } else { 200 }, record_of(row))
  })
}

// This is for a player who was entered by mistake. One who has left stays in the books.
fn remove(caller: SignedIn<Text>, request: Request, id: Str) -> Response {
  access.change(caller, request, (state, tx) => {
    access.permit(state, tx.user_id, :keep_books)
    row = error.found(state.players.get(id))
    if row.is_in_a_package {
      fail error.conflict("the player is in a committed package", code: "in_a_package")
    }

    if state.cap is some(cap) and row.player.starts_before(cap.first_open_month()) {
      fail error.conflict(
        "the player's contract or loan in starts before the current month",
        code: "has_history",
      )
    }

    state.remove_player(id)
    http.empty(204)
  })
}
