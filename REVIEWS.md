# Reviews

## 2027-01-07, at 45643ca

**No bug found.** The gaps below are for the owner to decide.

### What was tried

All of it ran against the built server.

- About 19,000 random packages, with all seven kinds of move, and about 9,000 quotes, mixed with corrections, relegations and restarts. Every figure agreed with a separately written month-by-month model. Each package fitted at its quoted price, and not at a pound less.
- Odd fields, numbers, months, names, ids and paging. Strangers, wrong roles, repeated requests, and replacing the admin.
- Racing commits and corrections, and kills during a commit. No headroom was spent twice, and no commit was lost or half made.
- A second server on the same data, and data files cut short, emptied, removed or corrupted. The server refused to start, or had the same data. Data from four earlier builds opened with the same figures.
- The limits: 2,000 full records, and 1,000 trials of 100 moves. Twenty callers who each assessed and committed 100 sales at once were done in about 4 seconds.

### For the owner to decide

README.md or NOTES.md allows each of these, but each could hurt a user. The worst comes first. Each starts from README.md's cap, forecasts and Okoro. A headroom is for seasons 2025 to 2027 in the worse case, and starts at £15m.

1. **A correction erases whatever it leaves out, with no warning.** Give Okoro a 20% sell-on share, and commit his sale in 2027-01 for £50m. That leaves £58.5m, and a £60.5m signing for 2027-01 to 2027-06, with no wage, gets `over_cap`. Finance then sends his record, at the right version, without `sell_on_percent`, as a client from before shares would. It gets 200, the £2m owed is gone, and the signing commits. Leaving out `sale` erases the sale, though its package still shows as committed. Should a correction have to say what it removes?
2. **So does `PUT /cap`, which has no version either.** List 2026 as down, with a `relegated` revenue of £80m. That leaves £5m, and a £10m signing for the same months gets `over_cap`. Send the cap again without `seasons_down` and `current_month`. It gets 204, the relegation is forgotten, the signing commits, and a sale can be dated 2026-08, which was closed. Should those fields be required?
3. **Income that nobody has agreed makes room.** An £80m signing for 2027-01 to 2027-06 gets `over_cap` alone, but commits beside a sale of Okoro in 2027-06 for £500m. Lending him from 2027-01 to 2029-06 for £30m, and ending the loan in 2027-02, counts all £30m at once, and leaves £45m. Only the director stands in the way. Should finance confirm a price?
4. **A commit may leave less than the director saw.** The assessment of a £1m signing shows £14m left. Finance adds £14m to 2026's costs. The commit gets 200, and leaves £0. Should it be refused once the figures have changed?
5. **One person can write and commit a package.** An analyst who was made a director committed their own, with 200. The admin can add an account in any role. A package names both people only by ids, which only the admin can look up. Should it take two people, and keep their names?
6. **A sale that helps can be refused.** With `max_loss` at £66m, the club is £24m over. Selling Okoro in 2027-01 for £26m would make that £2.5m over, and gets `over_cap`. SPEC.md asks for this, but it leaves finance to enter such a sale by hand.
7. **A swap can be committed while a later period is over the cap.** Add a player with no fee, on £1.2m a year until 2030-06, and raise 2029's `staying_up` costs to £300m. Selling him for £0 in 2027-01, and signing another on the same terms, commits while 2027 to 2029 is £78.6m over. At a pound less in wages it gets `over_cap`. Should that period count as affected?
8. **A committed future sale blocks an earlier one.** Once Okoro's sale in 2029-06 is committed, a trial that sells him in 2027-01 gets `already_sold`. Only finance can undo it, by changing the real books.
9. **A deal that's in two packages can count twice.** The same £1m bonus for Okoro in 2027-02 commits from both, and leaves £13m.

## 2027-01-07, a second review, at c14bd69

**No bug found.** The code is the same as in the first review, and this one looked where that didn't. It adds seven gaps for the owner to decide.

### What was tried

All of it ran against the built server.

- Repeats under an `Idempotency-Key`: with another body, from another person, and after a kill, a demotion, a removal or an upgrade. Nothing was done twice, or shown to the wrong person. Test passwords and a token weren't in the data files or the log.
- A replaced admin's name in another case, with spaces round it, or given to a member of staff. None brought that admin back. After five wrong passwords, each login took 1.5 seconds, and the right password still worked.
- One data folder, upgraded in turn through six earlier builds to this one, with a commit, a trial and a kill in each. Every reply kept its figures, and each old trial could be committed.
- The data folder reached through a link, and its files removed or replaced while in use. Writes that failed for want of room got 507, and the 586 commits before them survived a kill. So did every saved correction, through 12 kills and 31,000 rewrites of the largest records.
- The largest books with every amount at £100 billion, and with 128 MB of memory. With 48 callers reading the largest books at once, all 30 commits got 200, the slowest in 2.4 seconds.
- Repeated, misspelt and null fields, the first and last seasons, an empty package, and README.md's worked example, as it's written.

### For the owner to decide

These go on from the first review's nine, worst first, and start from the same books. Unless it says otherwise, a headroom is again for seasons 2025 to 2027 in the worse case.

10. **A signing can erase someone else's loan, if they have the same id.** A trial signs John Smith as `j-smith` for £14m, from 2027-01 to 2027-06, with no wage. Another package then borrows James Smith as `j-smith` for those months, for £10m and £4m a year. It's committed, and leaves £3m. John's signing would now get `over_cap` under any other id. Under this one it gets 200, since it now counts as buying James: his loan is cancelled, its £12m is gone, and his record has John's name. The books show £1m left, when the two deals put the club £11m over. Likewise, if finance deletes Okoro and gives his id to someone else, a trial that sold Okoro sells that player, at the same version. Should a trial be refused once its id means someone else?
11. **Going down and coming straight back up isn't tested.** The two cases are up in every later season, and down in every one. Set the `relegated` revenue to £80m in 2027 and 2028, and 2028's `relegated` costs to £65m. A £15m signing for 2028-07 to 2029-06, with no wage, commits, and leaves 2026 to 2028 with £0 in both cases. Finance then moves on to 2027, and lists it as down. With no forecast changed, that period is £10m over if the club is promoted. Should a package have to fit every mix of seasons up and down?
12. **Deleting a player who has left erases what he cost.** Finance records that Okoro left in 2026-12 for £0. That leaves £10.9m, and a £50m signing for 2027-01 to 2027-06 gets `over_cap`. `DELETE /players/ade-okoro` gets 204, and needs no version. His wages and write-offs go, even from closed seasons, which leaves £58m, and the signing commits. Should it be refused for a player who has costs in a closed month?
13. **A forgotten password costs an analyst their trials.** The admin can't set a new one, and can only remove the account and add it again. That deletes the trials, unless someone has copied them first. Should the admin be able to reset a password?
14. **A revision has no version.** An analyst adds a move to a trial in one window, and renames it from an older copy in another. Both get 200, and the move is gone. Sending `version` gets 400, and `If-Match` is ignored. Should a revision be checked as a correction is?
15. **Two things can happen just after a change that should stop them.** A removed analyst's trials last for up to 30 ms after the removal's 204, and a commit sent straight after it got 200 in 36 of 40 tries. It's still tested against the cap. And if the data folder is swapped for a copy while the server runs, commits get 503, but one sent at once can get 200 and be saved only in the old folder. Should trials go in the same change as their author, and README.md say to stop the server before restoring its data?
16. **A period that has ended can't be seen.** Move on to season 2027, and correct 2024's revenue to £100m. That puts 2024 to 2026 £50m over, but `GET /headroom` starts at 2025 to 2027, and shows no period over the cap. Finance can see it only by reopening the season. Should ended periods be listed?
