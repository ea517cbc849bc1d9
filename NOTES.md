# Notes

## What must always hold
1. A proposed correction passes every rule, as the rules stand now, and alters no confirmed field.
2. Its values are the current answers of one clean form in the same survey. It never rests on a
   replaced answer, in that form or its own, even when a revision arrives during a search.
3. No correction changes more fields than it has to, or more trusted ones among sets of that size.
4. No clean form lends its values more often than the stored limit permits.
5. A form's original answers and its revisions are kept exactly, and its current answers are the
   original ones with the revisions applied in order.
6. A confirmed field stays confirmed, and only a call-back changes its answer. Its question stays in
   the survey, even if the confirmation and the change arrive together.
7. Changing the limit alone gives no form another donor or other values, and withdraws only the
   loans that exceed it. Any other change to a survey withdraws all of its corrections.
8. Every blank or invalid answer to a survey's question is counted in its report, exactly once.
9. A form that one change would put right is never `too_hard`, however many clean forms there are.
10. One form's long search never keeps the other forms from being corrected. Within README.md's
    limits, a search that waits for no other answers within two minutes.
11. Nobody outside the office sees a form.
12. Only the present chief changes the rules or the accounts, and the chief can see and remove every
    other account.

## Other rules

### Donors
- The most similar form is the one with the most answers in common, among those whose values fit a
  smallest set of fields. Ties go to the one that has lent least, and then to the first id.
- A form with no fitting donor waits. No value is invented, and no larger set is changed.
- A donor is chosen from the clean forms that were there at the search. A later, nearer one doesn't
  replace it. A corrected form never lends.
- One standing correction is one loan, however many fields it borrows. It's given back when the
  correction is withdrawn.
- Ids are compared as text, for ties, for the order of a batch and for a revision's `withdrawn`.

### Forms and confirmations
- A blank is a question that's left out. It, or an answer that's none of the categories, is kept as
  sent, always needs repair, and can't be confirmed. Case and spaces count.
- A form that answers an unknown question is refused. So is a used id with answers other than the
  original ones, while those only add confirmations. They undo no revision, and get 409 if they'd
  newly confirm a field whose current answer differs.
- A confirmation goes by the current answer. If the correction doesn't change that field, it stays.
  A field that's confirmed already may be sent again, however the survey has changed.
- Sending a form, a confirmation or a revision searches that form, unless it's clean or has a
  correction. What was sent is kept even if the search fails or runs out of time.
- A survey's searches take turns, and so do a change to the survey and a withdrawal. Reads and clean
  forms don't wait for a turn, and a revision is stored without one.

### Revisions
- A revision names only the survey's questions. A call-back's answers have to be categories, and a
  keying slip's may be anything.
- A stored revision may be sent again, by anyone and whatever has changed since. It keeps its first
  `by` and `at`. Any other gets 400 if its body is bad, whatever its number. Otherwise it gets 409
  unless it has the next number, so 0 and 51 do too.
- A revision that changes an answer withdraws its form's correction. One that changes none still
  uses a number, and if it's a call-back, it acts as a confirmation.

### Surveys
- A survey is refused if a rule names an unknown question or category, or if the search shows that
  no form could pass.
- Order is no difference between surveys. If at most the limit differs, the survey keeps the order
  that it was stored in.
- Forms keep their answers to a question that's dropped, and are blank on one that's added. A
  confirmed question that older data has already lost blocks no change, until it's put back.
- Renaming or dropping a confirmed category isn't refused. A search finds each form that confirmed
  it `impossible`, until it's put back or a call-back replaces the answer.

### Accounts
- After a start at which CHIEF_NAME names a chief, new or not, every other account is an assistant
  before any request is served.
- A start with no CHIEF_NAME, or with the name of an assistant or a former chief, changes no account,
  even in older data with several chiefs.
- A name is new if no account has it and CHIEF_NAME never has, whatever its case, and even at a start
  that changed nothing. A removed assistant's name makes a new account, without their password or
  tokens.
- An assistant who forgets their password is removed and added again.
