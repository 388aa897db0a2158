# Reviews

## 2027-01-07, at 45643ca

**No bug found.** The gaps below are for the owner to decide.

### What was tried

All of it ran against the built server.

- About 19,000 random packages, with all seven kinds of move, and about 9,000 quotes, mixed with corrections, relegations and restarts. Every figure agreed with a separately written month-by-month model. Each package fitted at its quoted price, and not at a pound less.
- Odd fields, numbers, months, names, ids and paging. Strangers, wrong roles, repeated requests, and replacing the admin.
- Racing commits and corrections, and kills during a commit. No headroom was spent twice, and no commit was lost or half made.
- A second server on the same data, and data files cut short, emptied, removed or corrupted. The server refused to start, or had the same data. Data from four earlier builds opened with the same figures.
- The limits: 2,000 full records, and 1,000 trials of 100 moves. Twenty callers who each assessed and committed 100 sales at once were done in about 4 seconds.

### For the owner to decide

README.md or NOTES.md allows each of these, but each could hurt a user. The worst comes first. Each starts from README.md's cap, forecasts and Okoro. A headroom is for seasons 2025 to 2027 in the worse case, and starts at £15m.

1. **A correction erases whatever it leaves out, with no warning.** Give Okoro a 20% sell-on share, and commit his sale in 2027-01 for £50m. That leaves £58.5m, and a £60.5m signing for 2027-01 to 2027-06, with no wage, gets `over_cap`. Finance then sends his record, at the right version, without `sell_on_percent`, as a client from before shares would. It gets 200, the £2m owed is gone, and the signing commits. Leaving out `sale` erases the sale, though its package still shows as committed. Should a correction have to say what it removes?
2. **So does `PUT /cap`, which has no version either.** List 2026 as down, with a `relegated` revenue of £80m. That leaves £5m, and a £10m signing for the same months gets `over_cap`. Send the cap again without `seasons_down` and `current_month`. It gets 204, the relegation is forgotten, the signing commits, and a sale can be dated 2026-08, which was closed. Should those fields be required?
3. **Income that nobody has agreed makes room.** An £80m signing for 2027-01 to 2027-06 gets `over_cap` alone, but commits beside a sale of Okoro in 2027-06 for £500m. Lending him from 2027-01 to 2029-06 for £30m, and ending the loan in 2027-02, counts all £30m at once, and leaves £45m. Only the director stands in the way. Should finance confirm a price?
4. **A commit may leave less than the director saw.** The assessment of a £1m signing shows £14m left. Finance adds £14m to 2026's costs. The commit gets 200, and leaves £0. Should it be refused once the figures have changed?
5. **One person can write and commit a package.** An analyst who was made a director committed their own, with 200. The admin can add an account in any role. A package names both people only by ids, which only the admin can look up. Should it take two people, and keep their names?
6. **A sale that helps can be refused.** With `max_loss` at £66m, the club is £24m over. Selling Okoro in 2027-01 for £26m would make that £2.5m over, and gets `over_cap`. SPEC.md asks for this, but it leaves finance to enter such a sale by hand.
7. **A swap can be committed while a later period is over the cap.** Add a player with no fee, on £1.2m a year until 2030-06, and raise 2029's `staying_up` costs to £300m. Selling him for £0 in 2027-01, and signing another on the same terms, commits while 2027 to 2029 is £78.6m over. At a pound less in wages it gets `over_cap`. Should that period count as affected?
8. **A committed future sale blocks an earlier one.** Once Okoro's sale in 2029-06 is committed, a trial that sells him in 2027-01 gets `already_sold`. Only finance can undo it, by changing the real books.
9. **A deal that's in two packages can count twice.** The same £1m bonus for Okoro in 2027-02 commits from both, and leaves £13m.
