# Notes

## What must always hold
1. A proposed correction passes every rule, as the rules stand now.
2. A proposed correction never alters a field that was confirmed with the respondent.
3. The original answers are kept exactly.
4. No clean form lends its values more often than the stored limit permits.
5. Every replacement is a real answer from a clean form of the same survey.
6. No correction changes more fields than it has to, or more trusted ones.
7. Nobody outside the office sees a form.
8. Only the present chief changes the rules or the accounts, and the chief can see and remove every
   other account.
9. Every blank or invalid answer to a survey's question is counted in its report, exactly once.
10. A form's current answers are exactly its original answers with its revisions applied in order.
    Neither the original nor a stored revision is ever changed or lost.
11. No correction rests on an answer that has been replaced, in its own form or among the values
    borrowed, even when a revision arrives during a search.
12. A confirmed answer changes only by a call-back, and stays confirmed.
13. Changing the limit alone never gives a form another donor or other values.
14. Any other change to a survey withdraws all of its corrections.
15. A question that a form has confirmed stays in its survey, even if the confirmation and the change
    arrive together.
16. A form that one change would put right is never `too_hard`, however many clean forms there are.
17. One form's long search never keeps the other forms from being corrected.

## Other rules
- Statuses, confirmations, searches, similarity and corrections go by a form's current answers. A
  form that's clean by revision may lend.
- The fewest fields win, and trust decides among sets of that size.
- A form with no fitting donor waits. No value is invented, and no larger set is changed.
- One standing correction is one loan, however many fields it borrows. It's given back when the
  correction is withdrawn.
- A confirmation can't be taken back, by anyone. Renaming or dropping a confirmed category isn't
  refused, and each form that confirmed it is `impossible` until it's put back, or a call-back
  replaces the answer.
- A `too_hard` form gets no correction. Rules that contradict each other only intricately may be
  accepted, as README.md says.
- After a start at which CHIEF_NAME names a chief, new or not, that account is the only chief. Every
  other becomes an assistant before any request is served, and keeps their password and tokens.
- A start with no CHIEF_NAME, or with the name of an assistant or a former chief, changes no account.
  That holds for older data with several chiefs too, which keeps them until one is named.
- A name is new if no account has it and CHIEF_NAME never has, whatever its case. So a removed
  assistant's name may be new, and then makes a new account, without their password or tokens.
- The most similar form is the one with the most answers in common, among those whose values fit a
  smallest set of fields. Ties go to the one that has lent least, and then to the first id.
- All of a correction's values come from one donor. A corrected form never lends.
- A donor is chosen from the clean forms that were there at the search. A later, nearer one doesn't
  replace it. A batch serves its forms in the order of their ids, compared as text.
- A blank is a question that's left out. It, or an answer that's none of the categories, is kept as
  sent, always needs repair, and can't be confirmed. Case and spaces count.
- A form that answers an unknown question is refused. So is a used id with answers other than the
  original ones, while those only add confirmations, and repeat the search if there's no correction.
  They undo no revision, and get 409 if they'd newly confirm a field whose current answer differs.
- Confirming a field that the correction doesn't change leaves that correction in place. A field
  that's confirmed already may be sent again, however the survey has changed.
- A survey's searches take turns, and so do a change to the survey and a withdrawal. A request that
  isn't done in two minutes fails, but its form, confirmation or revision is kept. Reads and clean
  forms don't wait for a turn, and a revision is stored without one.
- Within README.md's limits, a search that waits for no other answers within those two minutes. A
  form that it gives up on is `too_hard`, and the others' results are saved.
- A survey is refused if a rule names an unknown question or category, or if the search shows that
  no form could pass. Storing the same survey again, even in another order, changes nothing.
- A change to the limit alone searches nothing, and every form keeps its status and its correction.
  The survey keeps the order that it was stored in, and later searches go by the new limit.
- The exception is a donor that has lent more than the new limit. It keeps as many loans as that
  allows, to the first ids, compared as text. Its other borrowers are `pending` until they're searched.
- The chief may change the questions too. Forms keep their answers to one that's dropped, and are
  blank on one that's added. A confirmed question that older data has already lost blocks no change,
  until it's put back.
- Surveys and forms are never deleted. An assistant who forgets their password is removed and added
  again.
- A call-back's answers have to be categories, become confirmed, and may replace confirmed ones. A
  keying slip may have any answer or a blank, confirms nothing, and can't change a confirmed answer.
- A form's revisions are numbered from 1 to 50. A stored one may be sent again, by anyone and
  whatever has changed since. It keeps its first `by` and `at`, and its `withdrawn` is then empty.
- Any other revision gets 400 if its body is bad, whatever its number. Otherwise it gets 409 unless
  it has the next number, so 0 and 51 do too.
- A revision that changes an answer withdraws its form's correction, and each correction that
  borrows from the form, unless that's still clean and has every value borrowed. Those other forms
  are `pending` until the next search, and are listed in the order of their ids, compared as text.
- A call-back that changes no answer acts as a confirmation. It still uses a number, and so does a
  keying slip that changes none.
- A question's `revised` counts the forms whose current answer differs from the original, so not one
  that was changed back. `needed_repair` counts those too, each form once.
