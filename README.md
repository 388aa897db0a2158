# Squad Spending Headroom

This is an HTTP service that tells a football club whether it can afford a transfer. The club may lose only so much over any few seasons in a row, which are called a *period*. What it could still lose in a period is its *headroom*.

Finance enters the cap, the forecasts and the players' contracts. An analyst tries a *package* of moves, such as a signing and the sale that pays for it, and sees the headroom that it would leave, with and without relegation. The service also quotes the lowest sale price that would make the package fit. A package is only a *trial*, and changes nothing, until a director commits it.

Money is in whole pounds, and months are written `2027-01`. Season 2026 runs from July 2026 to June 2027. NOTES.md has the accounting rules.

## Can we afford this signing?

This example needs `stet` and `curl`. Build the server and start it, which adds the admin's account the first time:

    stet build
    ADMIN_NAME=admin ADMIN_PASSWORD='admin password' tmp/main

Run the rest in order, in another shell.

### Set up the club

The admin adds one person in each role:

```sh
call() { curl -s -X "$2" "127.0.0.1:8080$3" -H "Authorization: Bearer $1" ${4:+--json} ${4:+"$4"}; echo; }
field() { sed "s/.*\"$1\":\"\([^\"]*\)\".*/\1/"; }
login() { curl -s 127.0.0.1:8080/login --json "{\"name\":\"$1\",\"password\":\"$1 password\"}" | field token; }

admin=$(login admin)
for role in finance analyst director; do
  call $admin POST /staff "{\"name\":\"$role\",\"password\":\"$role password\",\"role\":\"$role\"}"
done
finance=$(login finance) analyst=$(login analyst) director=$(login director)
```

Finance allows a loss of £105m over three seasons, less £22m for each of them that the club spends relegated, and says that it's January 2027. It forecasts each season in both divisions, and enters one player. A forecast's `other_costs` leaves out the players who are in the books.

```sh
call $finance PUT /cap '{"current_season":2026,"period_seasons":3,"max_loss":105000000,"relegation_cut":22000000,
  "current_month":"2027-01"}'
for season in $(seq 2024 2032); do
  call $finance PUT /forecasts/$season '{"staying_up":{"revenue":180000000,"other_costs":195000000},
    "relegated":{"revenue":90000000,"other_costs":85000000}}'
done
call $finance PUT /players/ade-okoro '{"name":"Ade Okoro","fee":40000000,
  "contract":{"from":"2025-07","until":"2029-06","yearly_wage":5000000,"relegation_wage_cut_percent":40}}'
```

### Try a package

The club wants Luis Vega for £45m, and would sell Okoro to pay for him. To find out what Okoro has to fetch, the analyst saves a trial that sells him for nothing, and asks for its assessment:

```sh
moves() { echo '"name":"January","moves":[
  {"type":"sign","player":"luis-vega","name":"Luis Vega","fee":45000000,
   "contract":{"from":"2027-01","until":"2031-06","yearly_wage":6000000}},
  {"type":"sell","player":"ade-okoro","month":"2027-01","price":'$1'}]'; }
id=$(call $analyst POST /packages "{$(moves 0)}" | field id)
call $analyst GET /packages/$id/assessment
```

### Read the assessment

The reply has seven periods. Here it is with just the tightest, which is the third:

```json
{"version":1, "fits":false, "missing_forecasts":[],
 "periods":[
  {"first_season":2026, "last_season":2028,
   "staying_up":{"permitted_loss":105000000, "headroom_before":15000000, "headroom":-12500000},
   "relegated":{"permitted_loss":61000000, "headroom_before":15000000, "headroom":-16500000}}],
 "sales":[
  {"player":"ade-okoro", "price":0, "lowest_price":16500000, "lowest_price_staying_up":12500000}]}
```

- `periods` lists the periods that the package *affects*. One period ends with each season, and it's affected if the package changes any of the squad's totals, such as its wages, in one of its seasons.
- Each period has two cases. In `staying_up` the club is in the top division in every season after this one, and in `relegated` it's down in all of them, so it's permitted a smaller loss.
- `headroom_before` is the club's real headroom, and `headroom` is what the package would leave. So the club has £15m to spare from 2026 to 2028, and this deal would put it £12.5m over the cap, or £16.5m over if it goes down.
- The package `fits` if every affected period is fully forecast and within the cap in both cases. `missing_forecasts` lists any seasons that finance still has to forecast, and a headroom that needs one is null.
- `sales` has a quote for each sale. This package fits if Okoro fetches at least the `lowest_price` of £16.5m. If the club were sure of staying up, £12.5m would do. A quote is null if no price would be enough.

### Commit it

The analyst revises the trial to that price, and a director commits it. Each of them names the version that they read:

```sh
call $analyst PUT /packages/$id "{\"version\":1,$(moves 16500000)}"
call $director POST /packages/$id/commit '{"version":2}'
call $director GET /headroom
```

The deal is now in the real books, and 2026 to 2028 has a headroom of £4m if the club stays up, and £0 if it doesn't.

## More examples

These go on from the one above.

Loans are moves too. This package lends Vega for a year, with the borrower paying 60% of his wage, recalls him in October, and borrows someone else:

```sh
id=$(call $analyst POST /packages '{"name":"Loans","moves":[
  {"type":"loan_out","player":"luis-vega","from":"2027-01","until":"2027-12","fee":3000000,"borrower_pays_percent":60},
  {"type":"end_loan","player":"luis-vega","month":"2027-10"},
  {"type":"loan_in","player":"kai-berg","name":"Kai Berg","fee":1000000,
   "contract":{"from":"2027-01","until":"2027-09","yearly_wage":2400000}}]}' | field id)
call $analyst GET /packages/$id/assessment
```

A signing or a player's record may have a `sell_on_percent`, his previous club's share of any gain over his fee. This package buys Kim for £2m and sells him for £6m, so it owes 15% of £4m. Once it's committed, season 2027 shows £600,000 in `sell_on_paid`. Lowest prices allow for the share.

```sh
id=$(call $analyst POST /packages '{"name":"Sell-on","moves":[
  {"type":"sign","player":"jo-kim","name":"Jo Kim","fee":2000000,"sell_on_percent":15,
   "contract":{"from":"2027-04","until":"2029-03","yearly_wage":1000000}},
  {"type":"sell","player":"jo-kim","month":"2027-08","price":6000000}]}' | field id)
call $analyst GET /packages/$id/assessment
```

Moving the season on doesn't record a relegation. If the club does go down, finance also lists the season in `seasons_down`, which holds every season that the club spent, spends or knows that it will spend in the lower division. A listed season is down in both cases.

```sh
call $finance PUT /cap '{"current_season":2027,"period_seasons":3,"max_loss":105000000,"relegation_cut":22000000,
  "seasons_down":[2027]}'
call $finance PUT /forecasts/2027 '{"relegated":{"revenue":80000000,"other_costs":85000000}}'
```

## What it doesn't do

- A package doesn't have to fit the case where the club goes down and comes straight back up. So it may fit both cases, and still leave a period over the cap after a promotion.
- It doesn't notice that two packages hold the same bonus. If both are committed, the bonus counts twice.
- A committed future sale blocks an earlier one, which gets 409 `already_sold` until finance removes the first from the player's record.
- Nobody can reset a forgotten password. The admin can only remove the account and add it again, which deletes that person's trials.
- A removed analyst's trials are deleted a moment after their account, and a director can still commit one in that moment.
- A period that has ended isn't shown, even if a correction puts it over the cap. The first in `GET /headroom` is the one that ends with the current season.

## Routes

"Staff" means anyone in one of the three roles, which are `finance`, `analyst` and `director`. Each person has one role, and the admin has none, so can't read the books.

| Route | Who | What it does |
|-|-|-|
| `POST /login` | anyone with an account | Takes `name` and `password`, and returns a bearer `token` |
| `POST /logout` | anyone with an account | Ends the session |
| `POST /password` | anyone with an account | Takes `password` and `new_password` |
| `GET /staff` | admin | Lists the staff, with their ids |
| `POST /staff` | admin | Takes `name`, `password` and `role` |
| `PUT /staff/:id`, `DELETE /staff/:id` | admin | Sets someone's `role`, or removes them |
| `PUT /cap`, `PUT /forecasts/:season` | finance | Sets the cap, or a season's forecast |
| `PUT /players/:id`, `DELETE /players/:id` | finance | Enters, corrects or deletes a player |
| `POST /packages`, `PUT /packages/:id`, `DELETE /packages/:id` | analyst | Saves, revises or discards a trial |
| `POST /packages/:id/commit` | director | Commits a trial |
| `GET /cap`, `/forecasts`, `/players`, `/players/:id` | staff | Shows what finance entered, with the committed moves |
| `GET /headroom` | staff | Shows each period's real headroom, and each season's figures |
| `GET /packages`, `/packages/:id` | staff | Lists the packages, or shows one |
| `GET /packages/:id/assessment` | staff | Assesses a package |
| `GET /healthz` | anyone | Says whether the server is ready |

A refusal has a code and a reason, as in `{"error":"over_cap","message":"an affected period would be over the cap"}`.

### The cap and the forecasts

Until finance has set the cap, `GET /cap` gets 404, and the headroom or a new package gets 409 `no_cap`.

The cap's `current_month` has to be in its `current_season`, and the months before it are closed to packages. Its `seasons_down` may be in any order, without repeats. `GET /cap` always shows both.

`PUT /cap` gets 409 `field_left_out` if it leaves out `seasons_down` while any are listed, or if it keeps the season and leaves out a month that's later than July. Send the field to change it, such as `[]` for no seasons down. A `current_month` of `null` means July, and so does a change of season with no month.

A season needs the `relegated` half of its forecast in a case where it's down, and otherwise the `staying_up` half. Sending just one half removes the other.

### Players

A player whom the club has bought has a `name`, a `fee` and a `contract`, as in the example. His record may also have these:

| Field | What it holds |
|-|-|
| `extensions` | A list of terms, each like `contract` |
| `bonuses` | A list, each with `month` and `amount` |
| `sale` | `month` and `price` |
| `loans_out` | A list, each with `from`, `until`, `fee` and `borrower_pays_percent` |
| `loan_in` | `fee` and `contract` |
| `sell_on_percent` | A whole number from 0 to 100, which starts at 0 |

Either kind of loan may have `ended`, which is one of its own months. A player who is only borrowed has just a `name` and a `loan_in`.

#### Correcting a player

Read his record, change it and send it back with its `version`. Any but the latest gets 409 `stale_version`. A correction gets 409 `field_left_out`, with one such field's name in `field`, if it leaves out:

| A field that the record has | To remove it, send |
|-|-|
| `fee`, `contract`, `sale` or `loan_in` | `null` |
| `extensions`, `bonuses` or `loans_out`, with any entries | `[]` |
| `sell_on_percent`, above 0 | `0` |

A 400 or `stale_version` comes first. A field that's sent replaces the old one whole, so a loan that's sent without `ended` has none, and a contract without `relegation_wage_cut_percent` has no cut.

#### Removing a player who was entered by mistake

`DELETE /players/:id` gets 409 `in_a_package` if he's in a committed package, and otherwise 409 `has_history` if his contract or loan in starts before the current month. Until there's a cap, no month is closed.

To remove a mistake that has history, first correct his record so that his `contract` and any `loan_in` start in the current month or later. Move or remove whatever would then be outside them, as with `"sale":null` or `"bonuses":[]`. That correction takes his costs out of the closed months. Then delete him. A player who has really left stays in the books, with his sale.

### Packages

A package has a `name` and a list of `moves`. Each move has a `type`, a `player` and these fields:

| Type | Fields |
|-|-|
| `sign` | `name`, `fee`, `contract` and any `sell_on_percent` |
| `sell` | `month`, `price` |
| `extend` | `contract` |
| `bonus` | `month`, `amount` |
| `loan_out` | `from`, `until`, `fee`, `borrower_pays_percent` |
| `loan_in` | `name`, `fee`, `contract` |
| `end_loan` | `month` |

To buy a borrowed player, `sign` him with the same id and exactly the same `name`. Any other name gets 409 `player_exists`. That can't tell namesakes apart, so give two players who share a name different ids.

Only its author revises or discards a trial. A revision or a commit needs the `version` that you read. It gets 400 without one, and 409 `stale_version` with any but the latest. A commit is tested against the books as they are then, so it may leave less headroom than the director saw. A committed package's assessment keeps the figures that it was committed on.

A trial is for the players who had its ids when it was last saved. If one is deleted and his id is used again, its assessment and commit get 409 `no_such_player` until its author revises it. A correction or a committed deal doesn't make him someone else. A trial from a release that didn't record this is for the players who were in the books at the upgrade.

`GET /packages` lists the newest first, 50 to a page. For another size, pass a `limit` from 1 to 200, as in `/packages?limit=200`. For the next page, pass this one's `next` as `from`. On the last page, `next` is null.

## Looking after the server

The server listens on 127.0.0.1:8080, and keeps its data in the folder data/. `HOST` and `PORT` change the address, and `DATA` changes the folder.

### Backups and upgrades

To take a backup, stop the server and copy its data folder.

Back up before every upgrade. Once a new release has used the data, an older one may refuse it, and then the backup is the way back.

Stop the server before you restore its data, and start it again afterwards. If the folder is swapped while the server runs, a commit can get 200 and be saved only in the old folder.

### Replacing the admin

This doesn't need the old password, and leaves the staff, their trials and the books as they are.

1. Stop the server, and start it on the same data with a name that no admin has ever had and no member of staff has, and a password of at least 8 characters:

       ADMIN_NAME=successor ADMIN_PASSWORD='successor password' tmp/main

2. Log in with that name, and check that `GET /staff` gets 200. If the name or the password wouldn't do, the server logs a warning and starts with the old admin, so go back to step 1.
3. Look through that list, and remove any account that the old admin made for themselves. Ask anyone who still has their first password to change it, since the old admin knows it.

The start that adds the new admin removes every earlier one. Their passwords and tokens get 401 from then on, even after a start with their `ADMIN_NAME` and `ADMIN_PASSWORD`.

## What's proved, and what's only tested

The main promises are proved, for every input:

- Each headroom follows from what's in the books by the accounting rules, and a purchase fee is written off exactly once.
- A package is committed only by a director, and only if it fits.
- A trial never changes the real headroom.
- A package fits at the lowest price that's quoted, and not at a pound less.

The layer around them is only tested. That includes that a route saves what was sent and replies with the proved figure, which reason a refusal gives, and what happens in a race or a crash. `stet prove` checks the proofs, and `stet test --scripts` runs the tests.

### In detail

The proofs compare the code with a plain statement of the accounting rules, so that's what to read. A player's costs are `Player.exact_cost` and `Player.cost_in_month` in src/costs.stet, with the spec functions that they call, such as the rule for wages in src/wage_rule.stet. The headroom is in src/ledger.stet, and the moves are in src/ledger_moves.stet. These limits apply to all of the proofs:

- They take each figure as it was entered. Nothing checks that a buyer has agreed to a price, or a borrower to a fee.
- The rules on packages don't bind finance. Its entries can put the club over the cap, change or reopen a closed month, and undo a committed deal.
- They trust the toolchain's store and sign-in, and don't rule out that a request panics, or runs out of time or memory.

Proved of a player's costs:
- His write-offs add up to exactly his fee, whatever his extensions, loans and sale. None is negative.
- Lending him, ending his loan or correcting only his loans changes none of his write-offs.
- A loan's fee counts exactly once in total, however the loan ends, and not at all if it's cancelled. No month's part is negative, or falls outside the loan.
- He's never sold or lent from a month before the club bought him, whether by a package or by finance.
- Borrowers never pay more than his whole wage.
- A sell-on share counts exactly once, in the season of the sale. It's never negative or more than the gain over his fee, and a higher price never leaves the club less.
- With no sell-on share, nothing is owed on his sale. A share changes none of his other costs.

Proved of the headroom:
- Each season's totals, and each period's headroom, follow from the cap, the forecasts and the players' records by the accounting rules. A player's monthly costs add up to his season's.
- A headroom is unknown just when one of its seasons lacks the forecast that's needed, `staying_up` or `relegated`.
- A season in `seasons_down` counts as down in every headroom, quote and commit, with and without a further relegation. It takes `relegation_cut` exactly once from each period that holds it.

Proved of a package:
- It changes the books by exactly its moves, and no other player changes. Its moves are refused only if one can't be made.
- It never changes a player's name, so a signing can't buy a borrowed player who has another.
- It never changes the fee, the sell-on share or the first contract of a player whom the club has bought, or sells him twice.
- It never changes a closed season, or what a player has cost before the current month.
- A trial's assessment lists just the periods that it affects, with their headroom before and after, and says rightly whether it fits.
- Each sale gets a quote. With the other moves as they are, the package fits at the quoted lowest price or more, and at nothing less. The price is never too high to enter, and is null only if no price that can be entered would fit. The same goes for the price for staying up alone.

Proved of every change, whichever route makes it:
- A package is committed only if it fits the books as they are then, which may have changed since the director read its assessment. The stored books then change by exactly its moves, and no player's cost in a closed month changes.
- Only finance changes the cap and the forecasts, and only finance or a commit changes the squad. So a trial never changes the real headroom.
- Only a director commits, though it may be a package that they wrote as an analyst. Only its author revises or discards a trial.
- Each revision has a higher version. A commit keeps the package's name and moves, and a committed package never changes.
- A player's record that changes gets a version that his id has never had.
- Saving a trial records who has each of its ids that's in the books, and it's never committed while someone else has one of those. For an assessment, and for a trial from before that was recorded, this is only tested.
- Deleting a player changes no player's cost in a closed month. The correction that lets finance delete one may do so.

Proved in part:
- A director can commit any trial that fits and whose players haven't been replaced, but only by sending its latest version. It's proved that any other version is refused, and that the commit itself accepts such a trial. That nobody is wrongly taken to be replaced, and that the commit then passes the checks below and gets a 200, is only tested.
- A revision never overwrites newer work. It's proved that one is refused unless it names the version of the trial that it's applied to. That the route applies it to the stored trial, and accepts the latest version, is only tested.
- Only staff see the club's figures. It's proved that the check before each read or change gives someone with no role the same refusal, whatever is in the books. The compiler keeps handlers from going round that check, and the admin's handlers get only the roles. That the check is given the real caller is only tested. The proof doesn't cover how long a reply takes, the server library's own routes, such as logging in, or what runs when an admin is added, a password changes or someone is removed.

Checked on every change, before it's saved:
- Only an admin changes roles, an analyst has at most 1,000 trials, and the books have at most 2,000 players.
- The proved rules on versions, on counting an id's players and on who may change what are checked again, and so is the cap in each period that a commit affects.

Only tested:
- That a route saves what was sent, and replies with the proved figure. The proofs cover how a figure is worked out.
- What `GET /cap` shows, how packages are listed, `missing_forecasts`, and the reason for a refusal, such as `month_closed` or `loan_overlap`.
- The figures that a committed package keeps, and whom it names as its director.
- How months are numbered, and when a term starts and ends, which the proofs share with the code. Generated packages and forecasts are compared with a month-by-month model that makes the moves itself, and are assessed again at the lowest price and a pound below it.
- Which records with loans finance may enter, and which get 400. The same goes for a sell-on share, on a record or a move.
- That a correction is refused unless it has the player's latest version, and that a player in a committed package can't be deleted. So is that one with no history can be.
- That a correction or a new cap erases nothing by leaving it out. Every set of top-level fields is left out in turn, from several kinds of record and cap.
- That a trial gets `no_such_player` just when it should. Generated series of entries, deletions, corrections, revisions and crashes are compared with a model.
- That a replaced admin is shut out for good. Generated series of starts, kills and power cuts leave only the newest admin, and no fault during a replacement leaves two or none.
- That the whole server gives nothing away. A stranger, the admin and someone who has left get the same replies, byte for byte, whether or not the cap, a forecast, a player, a trial or a commit has changed.
- Each route's refusal of the wrong roles, racing commits, and crashes during a commit. test/largest.stet runs the largest books, on which a commit takes about a tenth of a second.
