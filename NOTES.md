# Notes

## Open questions about the spec

None.

## Rules that must always hold

1. A purchase fee is written off exactly once in total, through any extensions or sale. Lending the player never changes how it's written off.
2. A package is committed only if every period that it affects stays within the cap, with and without relegation. A period with no forecast never counts as within it.
3. An analyst's trial package never changes the club's real headroom.
4. Only the club's staff see its figures, and only finance sets the cap and the forecasts. Only a director commits a package, and only once.
5. A package fits at the lowest sale price that's quoted, and doesn't at a pound less. No price is quoted that can't be entered.
6. A commit, a revision or a correction acts only on the version of the trial or the player that its sender read, even if the player's id has since been deleted and used again.
7. A season that finance lists as down counts as down, exactly once, in every headroom, quote and commit.
8. Neither a package nor the deletion of a player changes what any player has cost before the current month.
9. A replaced admin's account can never do anything again.
10. Unless a loan is cancelled, its fee counts exactly once in total, however it ends.
11. The club never sells or lends a player who is only borrowed.
12. A sell-on share counts exactly once, in the season of the sale, and changes none of the player's other costs. It's never negative or more than the gain over his fee, and a player with no share owes nothing.
13. A trial never acts on a player who has taken the id of the one whom it was last saved for.
14. Nothing in a player's record or the cap is erased just because a request left out its top-level field, except the month when the season changes.

## Other rules

**Accounting**
- A fee is written off evenly by the month, however long the contract. An extension spreads what's left from its own first month to its last, and its wage starts then too.
- An extension starts after the player's latest term starts, leaves no gap, and ends later.
- A sale takes effect at the start of its month. The whole price and the rest of the fee count in that season, however the cash is paid.
- A sale cancels later extensions and bonuses. A bonus in the month of the sale is still paid.
- A bonus counts in full in the season that it falls due, with or without relegation.
- A book value, a sell-on share and what's left of a loan's fee are rounded up to a pound. So is what the club pays a player in a season, and just once, even if he's borrowed, bought and lent in it.
- A season's profit offsets another's loss in the same period. Headroom of exactly 0 is within the cap.
- For a closed season, finance enters the actual figures as its forecast.
- A season that's down uses the contracts' relegation wages. The current season and earlier ones are down only if they're listed, so for a club that's down now, `staying_up` means going back up.

**Loans**
- A loan covers both `from` and `until`. Its fee counts evenly by the month, in `loan_fees_received` or `loan_fees_paid`, with or without relegation.
- While a player is lent, the borrower pays its share of the wage then due, after any extension or relegation cut. His bonuses carry on, and he can be extended or sold.
- A loan stops at the start of the month of its `ended`, of a lent player's sale or of a borrowed one's purchase, whichever is earliest. The rest of its fee counts in that month. If that's its first month or earlier, it's cancelled, and none of its fee counts. A sale or a purchase doesn't set its `ended`.
- `end_loan` needs a loan that has started by its month and hasn't stopped, or it gets 409 `not_on_loan`. So it can bring an `ended` forward, but can't repeat one or put it back.
- After the checks on its date and its player, `loan_out` gets the first that applies of `already_sold` (it starts in or after the month of his sale), `not_under_contract`, `loan_overlap` and `record_full`. Finance's record gets 400 for the last three.
- A loan out's months from its `ended` on are free for another, whichever was entered first. They still have to be under contract.
- A sale, an extension, a bonus or a loan out gets 409 `not_owned` for a player who is only borrowed.
- A borrowed player can be bought even if the books are full. The contract may start before his loan does, which cancels the loan. He can't be sold, lent or given a bonus in a month before that contract starts.

**Sell-on shares**
- The share is of the amount by which the price exceeds the player's purchase `fee`. His book value, his loan fees and relegation play no part.
- A sale's `price`, `sale_proceeds` and a quoted lowest price are all that the buyer pays, before the share comes out.
- Only the signing that buys a player sets his share, and only finance changes it, even after his sale.
- A `loan_in` move, or the record of a player who is only borrowed, gets 400 for a share above 0. Every record, `sign` and `loan_in` shows its share when it's read, even if that's 0.

**Packages**
- A package affects a period even if one line of the squad's totals makes up for another. So forecasts have to run past the last season that it changes, by a period less one season.
- A signing who costs exactly what a sold player would have doesn't change the seasons after the sale. So the swap can be committed though a later period is over the cap or has no forecast, while the same deal at a pound less in wages can't.
- The current season and month are whichever finance says, and not the clock's. A move dated in an earlier season gets 409 `season_closed`, and one in an earlier month of this season gets 409 `month_closed`. A signing, an extension or a loan in is dated by its contract's `from`, and a loan out by its own.
- Moves are made in order. A package whose moves can't be made isn't saved, and one that the books or the month have since overtaken gets 409 when it's assessed or committed. Its author can still revise or discard it.
- A revision with no `version`, or a null one, gets its 400 where a stale one would get 409: after `committed` and `not_yours`. Any other 400 comes before those.
- A quote is null if a period without that sale is over the cap, a forecast is missing, a sell-on share of 100% would take all of the gain that's needed, or the price would be over £100 billion.

**Players and their ids**
- A player's id is 1 to 64 lower-case letters, digits or hyphens, chosen by whoever enters him. A player who is sold and bought back needs a new one, and so does every `loan_in`.
- Once anyone has been deleted, a new player's `version` doesn't start at 1.
- `has_history` goes by the dates alone, so it applies even if the player has cost nothing, or his loan in was cancelled.
- A trial's `no_such_player` for an id that has been used again comes before any other refusal of its moves, and lasts even if the newcomer is deleted too. Until the id is used again, a `sign` that was to buy the deleted player signs a new one.
- A trial that brings a player in under a free id was saved for nobody in the books. So its `sign` buys a namesake who has been borrowed under that id since.
- If a trial from before the upgrade that brought rule 13 needs a player who had already been deleted by then, it doesn't act on the next to have his id.

**Finance and accounts**
- The cap and the forecasts have no version, so the later of two edits wins, even if it reopens a closed season. A forecast can't be deleted.
- A serving admin is trusted, and can make themselves an account in any role. They choose each first password, which nobody has to change.
- No request removes an admin. If an earlier release left several, they all serve until they're replaced.
- A committed package outlasts its author's account. An analyst who moves to another role keeps their trials, but can't revise or discard them.

**Limits**
- Amounts go up to £100 billion, seasons from 2000 to 2099, and a period has 1 to 10 seasons. A period that runs outside those seasons can't be forecast, so a package that affects one never fits.
- Players who have been sold or were only borrowed count toward the books' 2,000, and no move adds a player once they're full. Each may have 20 extensions, 100 bonuses and 20 loans out, including cancelled ones.
- A package has up to 100 moves, a name up to 200 bytes, and a request up to 64 KiB.
