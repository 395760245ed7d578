# Reviews

Bugs 1, 2, 14, 17 and 18 have been fixed since, and so have the limits about two singers called Chris and about words below a draft. The other findings are open.

## 9 Jan 2027, of e493769

I read the spec, README.md and the code, and tried about 400 replies, headings, lists and rosters. They included chat exports, emails inside emails, remembered senders and the limits that README.md names. I also tried corrections, Undo, full storage, the spreadsheet, the email link, a phone's screen and 150 random steps. Nothing panicked, and the counts and standings that I checked were right. A chat of 2,000 messages opened in Chromium within 10 seconds.

Unless it says otherwise, today is 1 March 2027, the roster is Ann Lee, Bob Ray, Cy Dunn and Dee Fox, and the list is TICKET.md's. "After a yes" means that `3 Jan, Ann: Yes to all` comes first, and that the reply is Ann's, dated 1 Feb. A ⏎ is a line break.

### Bugs, worst first

1. **A date on one line gets the next line's answer, which is its opposite.**
   - `3 Jan, Ann: Not coming: 2, 9 Mar; 6 Apr⏎Coming: 16, 23 Mar` should be a no for 6 Apr. It's a **yes**, and only 16 and 23 Mar are asked about. `No: 9 Feb; 2 March⏎Yes: 16 March` likewise makes 2 March a yes.
   - After a yes, `Coming: 2, 9 Mar; 6, 13, 17 Apr⏎Not coming: 16, 23 Mar` should leave April as it is. All of April becomes a **no**, the concert too, and April isn't asked about. The page's own drafts are written this way, so a singer who copies those lines to correct them gets this.

2. **A reply that's written under a quotation counts for the person who's quoted.** After a yes, paste:

       From: Ann Lee <ann@example.org>
       Date: Mon, 1 Feb 2027 09:00

       On Sun, 31 Jan 2027 at 18:00, Dee Fox <dee@example.org> wrote:
       > Who can come in March?

       Can't do 9 March

   Ann should be a no for 9 March, since a reply counts for its own sender. Ann stays a yes, **Dee** becomes a no, and nothing is asked. If the quoted person isn't on the roster, the page asks who that person is. Choosing Ann then also gives her Bob's reply, if he wrote under the same quotation.

3. **A chat name is cut short at a dash or a comma, so two people become one.**
   - With Susan Hall (alto) and Suzanne King (soprano), paste `[04/01/2027, 08:00:00] Sue - Alto: Can't do 2 March` and `[05/01/2027, 08:00:00] Sue - Soprano: Can't do 9 March`, and choose Susan Hall on the first. The second should still be asked about, as "Bobby K" is in the ticket. Both become Susan's, and nothing is asked. `Smith, Bobby` and `Smith, Joe` do the same.
   - After a yes, `[05/01/2027, 08:00:00] Lee, Tom: Can't do 9 March` is from a stranger, and should be asked about. It makes Ann Lee a no, with no question.

4. **An email's subject is dropped without a word.** After a yes, an email from Ann, dated 1 Mar, has `Subject: Can't come tomorrow` and the body `Sorry!`. 2 March should be a no, or be asked about. It stays a yes, and nothing is asked. A first email with `Subject: Can't do 9 March` and the body `Otherwise fine` is a **yes** for 9 March.

5. **"The next one" and "that Tuesday" are counted from the day of the reply, even beside a date.** Each of these is after a yes, and none is asked about.

   | Reply | Right | The page |
   |-|-|-|
   | `Can't do 9 March or the next one` | No for 9 and 16 Mar | No for 2 Feb and 9 Mar, and 16 Mar is a yes |
   | `I can do 9 March but not the next one` | No for 16 Mar | No for 2 Feb, and 16 Mar is a yes |
   | `Away on 2 March for the next three weeks` | No for 2, 9 and 16 Mar | No for 2 and 9 Feb and 2 Mar, and 9 and 16 Mar are yeses |
   | `Can't do 9 March, I'm working that Tuesday` | No for 9 Mar | No for 2 Feb too |

6. **"Neither … nor" is a yes to the second date.** `3 Jan, Ann: Neither 9 March nor 16 March works` refuses both, and the spec says that unrecognized wording never counts as attending. 16 March is a **yes**, and only 9 March is asked about. `Neither the dress nor the concert works for me` is a yes to the concert.

7. **"The last rehearsal" is the concert.** `3 Jan, Ann: All except the last rehearsal` should be a no for 13 Apr, which the list calls the dress rehearsal, or be asked about. It's a yes for 13 Apr and a **no for the concert**, with no question.

8. **Clearing the rehearsal list and undoing that moves the term by a year.** The list `Tuesdays, 8 Sep to 15 Dec⏎Tuesdays, 12 Jan to 23 Mar⏎17 Apr, Concert` was entered on 1 Sep 2026, and has a roll for 23 Feb. On 1 March, select it all, delete it and press Ctrl+Z, in Chromium. The same text should give the same term, since README.md offers the browser's undo. The term now runs from 14 Sep 2027 to 17 Apr 2028, and the roll stops counting. The page says that it'll count again if its date comes back, but not that the year has changed. Pasting the list back does the same.

9. **A date that a later reply plainly refuses stays a yes.** README.md says that one that's named in unclear words becomes unknown. Each of these is after a yes.
   - `Can't do 9 March, back the next week` and `Away Monday 8 March to Friday` leave 9 March a yes. The page says only that the words don't fit the calendar.
   - `Can't do 2 9 16 March` leaves 2 and 9 March as yeses, and asks only about the 16th.
   - `Away 2 March. Back 23 March` leaves 9 and 16 March as yeses, and asks only about the 23rd.

10. **Ordinary words are taken for dates, and change answers that the reply doesn't mention.** None is asked about. The first four are after a yes.

    | Reply | Right | The page |
    |-|-|-|
    | `I'm away for the school concert on 9 March` | No for 9 Mar | No for the choir's concert too |
    | `Away the weekend after Easter` | No change, or a question | No for 6, 13 and 17 Apr |
    | `Can't do 9 March until 8` | Only 9 Mar changes | No from 9 Mar to 6 Apr |
    | `Can't do 9 March, sorry Jan`, sent on 10 Jan | No for 9 Mar | No for all of January too |
    | `I can do 9 March, thanks Jan`, as a first reply | Yes for 9 Mar | **Yes** for all of January too |

11. **Someone else's email from a singer's address counts as the singer's.** The roster has `Ann Lee, Soprano, lees@example.org`. After a yes, an email `From: Tom Lee <lees@example.org>` says `Can't do 9 March`. It should be asked about, as README.md says of a remembered address, since people share them. It makes Ann a no, with no question, whether or not a Thomas Lee is on the roster.

12. **The list and the roster can be misread with no warning.** Each should be read as meant, or be pointed out.
    - Under `Tuesdays, 12 Jan to 23 Mar`, the line `Half term: week beginning 15 Feb`, or `w/c 15 Feb`, leaves 16 Feb a rehearsal. `17 Apr, Concert (tickets on sale 1 Mar)` adds 1 March.
    - `January 12 19 26` gives only 12 Jan.
    - The roster `Sopranos⏎Ann Lee⏎Men⏎Bob Ray` has three sopranos, one of them called Men.

13. **A chat's time becomes part of its sender, so choosing the singer once isn't enough.** `[04/01/2027, 8:00:00 a.m.] Bobby: …` and a later `p.m.` message are from "a.m.] Bobby" and "p.m.] Bobby". Even Ann Lee is asked about in that form. With the time first, as in `[08:00, 04/01/2027] Bobby: …`, every message has a new sender and no date. Each should be Bobby's, on its date.

### Known limits that could hurt, for the owner to decide

README.md names each of these, and I saw each.

| Input | What happens |
|-|-|
| `Can't do 9 Feb⏎June: I can do March` | June's yes to March is Ann's, with no question. |
| After a yes, the line `6 Jan, zed - can't do 16 March` | Ann is a no for 16 March. The page says only that 6 Jan has no rehearsal. |
| After a yes, `Can't do:⏎23 Feb⏎9 March, Paris`, or a line `9 Feb, Paris: a wedding` | That date stays a yes, and the page asks only who Paris is. |
| `none in Feb and all in March` | March is a no, with no question. |
| `Can't do 9 and 2 March` | 9 Feb is a no, and 9 March isn't, with no question. |
| `OK 12 Jan no 19 Jan yes 26 Jan` | If "OK" was only an opener, 12 Jan's no is a yes and 19 Jan's yes is a no, with no question. |
| `Can't do 9 March`, and later `every week is fine` | The no is taken back, with no question. |
| Two singers both write as "Chris" | Choosing one gives them both singers' messages. |
| "Jan" is remembered, and Ann writes `Feb: yes⏎Jan: no` | Ann loses her no to January, and the line is asked about as Jan's. |
| The secretary is on the roster, and writes `Please come on 9 Feb` | That's her own yes. |
| `16 Jul, Ann: Yes to all`, before a season from 8 Sep to 20 Jul | It's a yes to 20 July alone. |
| The list has `9 Mar is off` or `9 Mar postponed to 11 Mar` | 9 March stays a rehearsal, with no warning. |
| The list has `9 Mar, AGM in the break` or `2, 9 Mar off` | The first takes 9 March away, and the second takes both dates. |
| Typing your own choir over the example | A notice about the example's sixteen singers stays until a new term. |

## 9 Jan 2027, of 04855cd

The code is the same as above, so I looked elsewhere, and the numbers go on from 13. I tried about 600 inputs: replies that limit "all", the small talk of a chat, wrapped emails, whole exports, and other ways to write a list or a roster. On the page, in the simulated browser, I changed the list after the replies, started a second term, answered the page's questions and pasted things twice.

Nothing panicked. Two tabs, a saved term that's cut short, odd numbers in the boxes and 200 drawn corrections all behaved. In Chromium, with 80 singers and 2,000 messages, the page opened in 3 seconds, and each key in the roster or the signature took half a second.

The choir, the dates and "after a yes" are as above. "First" means that it's Ann's only reply, dated 3 Jan. Nothing is asked or pointed out unless it says so.

### Bugs, worst first

14. **A limit on "all" is ignored, or turned round.** Each is a first reply. The dates outside the limit shouldn't be yeses, since silence never counts as attending.

    | Reply | Right | The page |
    |-|-|-|
    | `Yes to all (until Easter)` | Yes to 23 Mar, and no further | **Yes** to all 13, the concert too |
    | `I can do every week, starting 2 March` | Yes from 2 Mar | **Yes** to all 13 |
    | `Yes to all, but only until Easter` | Yes to 23 Mar, and no further | **Yes** to April alone, and it asks about the other ten |
    | `March: yes to all` | Yes to March | **Yes** to all but March, and it asks about March |

    The first and the last also take back an earlier `Can't do 6 April`.

15. **Apologies count as coming.** First, `Coming: 2, 9 March⏎Apologies: 16, 23 March` should be a no for 16 and 23 March, or be asked about. All four are **yeses**, and the draft says "Coming: 2, 9, 16, 23 Mar". `Yes to all, apologies 9 March` and `Yes: 2 March⏎Sorry: 9 March` make 9 March a yes too.

16. **Changing the list changes what singers said.** First, `All except the last two` is a no for 13 and 17 Apr. On 1 March, add `24 Apr, Repeat concert` to the list. Ann refused the dress rehearsal and hasn't written since, so it should stay a no, or be asked about. It becomes a **yes**. Likewise, adding `12 Jan cancelled` after `Can't do the first two, the rest are fine` turns her yes for 26 Jan into a no. And `20 Mar, Workshop` is a yes at once for anyone who said "all except…" before it was planned.

17. **Last term's messages answer for this term.** A WhatsApp export has the chat's whole history. Start a new term with the same singers, enter the list, and paste `[01/09/2026, 08:00:00] Ann Lee: Yes to all` and `[02/09/2026, 08:00:00] Bob Ray: Can't do the concert`. Those were about the autumn, so both singers should be unknown, or be asked about. Ann is a **yes** for all 13 dates, with a draft that confirms it, and Bob is a no for 17 Apr. Even `[10/02/2026, 08:00:00] Ann Lee: I can do March` is a yes for March 2027.

18. **A remark to the group takes back a no.** Ann's first reply is `All except 2 and 9 March and the concert`. On 24 Feb she writes `Good rehearsal all!`, `Good one all!` or `Ok all`. These mention no date, so nothing should change. All three noes become **yeses**.

19. **A day that's just gone is taken for the next one, and the other way round.** There was a rehearsal on Tuesday 23 Feb.

    | Reply | Right | The page |
    |-|-|-|
    | After a yes, `Sorry I missed Tuesday` on 24 Feb | No for 23 Feb | No for 2 Mar. If that's compulsory, her draft says that she's short. |
    | After a yes, `Sorry I missed the 23rd` on 24 Feb | No for 23 Feb | No for 23 Mar |
    | After `All except 2 March`, `Good rehearsal on Tuesday!` on 24 Feb | 2 Mar stays a no | **Yes** for 2 Mar |
    | After a yes, `Can't come this week` on Sunday 28 Feb | No for 2 Mar | No for 23 Feb, and 2 Mar stays a **yes** |
    | After a yes, `Can't do the Tuesday after next` on 1 Feb | No for 9 Feb, or a question | No for 2 Feb, and 9 Feb stays a **yes** |

20. **An email's line wrap changes its answer.** Each should read as it does on one line.
    - First, `I'm away 2 March to⏎16 March. The rest are fine.` makes 9 March a **yes**.
    - After a yes, `I'm away from 2 March⏎to 16 March` is a no for every date from 2 March, the concert too.
    - After a yes, `I can't do the 9th of⏎March` is a no for 9 Feb and all of March.

21. **The reason for an absence is read as more dates.** This is like bug 10, in other forms. Each is after a yes.

    | Reply | Right | The page |
    |-|-|-|
    | `Can't do 9 March - 8 pm meeting` | No for 9 Mar | No from 9 Mar to 6 Apr |
    | `Can't do 9 March - 25th anniversary` | No for 9 Mar | No for 9, 16 and 23 Mar |
    | `I'm away on 16 March, not 9 March` | No for 16 Mar | No for both |
    | `I'm busy practising for the concert` | No change | No for the concert, so she's "Not singing" |

22. **A date's label catches ordinary words.** Change the list's fourth line to `13 Apr, Rehearsal, St Mary's`. First, `I can do the rehearsal on 9 March` is then a **yes** for 13 Apr as well. After a yes, `Can't make the rehearsal tomorrow` on 1 March is a no for 13 Apr as well. Neither mentions it.

23. **An earlier message overrides a later one from the same day.** README.md says that they go by their times.
    - Ann's emails are dated `1 Feb 2027 9:00 a.m.`, with `Yes to all`, and `1 Feb 2027 2:00 p.m.`, with `Can't do 9 March`. 9 March is a **yes**, whichever is pasted first. With "am" and "pm" it's a no.
    - After a yes, at 09:00 on 1 March, correct 2 March to a no from the table. Then paste `[01/03/2027, 07:30:00] Ann Lee: See you tomorrow`. The correction is the later, but 2 March is a **yes** again.

24. **A chat that's dated month first is counted out of order, even on a day that hasn't come.** Leave "9/2 means" as it starts, and paste `1/4/27, 8:00 AM - Ann Lee: Yes to all` and `2/1/27, 8:00 AM - Ann Lee: Can't do 6 April`. The first is taken for 1 April, a month after today, which should be pointed out. 6 April is a **yes**, and January to March are unknown.

25. **An email that greets the secretary by name is taken to be from her, if she sings.** After a yes, Ann's email of 1 Feb has the body `Dee,⏎Can't do 9 March`. It should be Ann's no. The page shows it as Dee's, and asks only when it came. "It came today" makes **Dee** a no, and Ann stays a yes.

26. **The page asks about the wrong dates.** Each is after a yes.
    - `Can't do a week on Tuesday`, on 1 Feb, asks about 2 Feb, and `Away 2 March for 10 days` asks about 2 March. The refused 9 Feb and 9 March stay **yeses**.
    - `Away the week after half term` should change only 23 Feb. It makes all eight dates from then on unknown, and its buttons give one answer to all eight. `Can't wait until the concert!` wipes out ten yeses. "Leave as it is" brings none back.

27. **More of the roster and the list is misread.** README.md says that a line that may be a heading or several names is pointed out, and so is a monthly pattern.
    - `Bea Cole and Dee Fox`, under `Altos`, is one alto. `Tenors⏎Cy Dunn⏎Bass 1 and 2⏎Bob Ray` is three tenors.
    - `Ann Lee, Soprano, name badge needed` is left off the roster. `Sopranos: Ann Lee, ann@example.org` loses her address.
    - `First Tuesdays, 5 Jan to 6 Apr` and `Alternating Tuesdays, 12 Jan to 23 Mar` give every Tuesday.
    - The drafts for `Lee, Ann, Soprano`, `Dr Bob Ray, Bass` and `• Cy Dunn, Tenor` begin "Hi Lee", "Hi Dr" and "Hi •".

### More known limits that could hurt, for the owner to decide

README.md names each of these, and I saw each.

| Input | What happens |
|-|-|
| Changing a draft's "Hi Ann" to "Dear Ann" before sending it. Ann had said `All except 9 March`, and emails `All good` above the draft, with no ">" marks. | April becomes a no, the concert too, and isn't asked about. March becomes unknown. |
| Ann emails her draft back with no ">" marks, and `Sorry, I can't do 9 March now` under it. | 9 March stays a yes. The page says that the message "isn’t anyone’s answer", and offers only to remove it. |
| Pasting a newer export under the old one | What was settled for a repeated message, such as the month of "the 23rd", is unknown and asked about again. |
| After a yes, `Can't do 9 March. Same for the rest` | The rest stay yeses, with no question. |
| The list has `Tuesday evenings, 12 Jan to 23 Mar`, `Each Tuesday, …` or `Tues 12 Jan - 23 Mar` | It gives no rehearsals, and is shown as a break, "None from 12 Jan to 23 Mar". |
| The list has `Hall closed 15-19 Feb` or `Reading week 15-19 Feb` under the weekly line | 16 Feb stays a rehearsal, with no warning. |
| The list has `17 Apr, Concert (no rehearsal beforehand)` or `9 Mar cancelled, 11 Mar instead` | The first takes the concert away, and the second doesn't add 11 March. |
| The list is `8 Sep 2026⏎17 Apr, Concert` | The concert is on 17 Apr 2026, before the rehearsal, with no warning. |
