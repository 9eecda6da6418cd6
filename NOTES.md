# Notes

## Open questions
SPEC.md is silent on these. Each has the answer that the program uses for now.

- **Is mail that came before the first note a reply?** No. These people asked about the product, so
  their question may be in the same inbox. Any mail from them that wasn't there when the first note
  was handed over is a reply, whatever its date. To keep the first note from someone, opt them out.
- **Does a sending command that fails mean that nothing went out?** No. It may fail after the server
  has taken the message, so that message is held just as after a kill. Only a command that couldn't
  be started is known to have sent nothing.
- **On which day does an interrupted message count?** On every day from its intent until the program
  next starts, since nothing says when in between it left. The next follow-up's wait begins then too.
- **Does one uncertain message hold everybody back?** No, only the person that it was for.

## Rules that must always hold
1. No message is handed to my sending command until its intent is safely on disk.
2. A message that may have gone out is never sent again unless I approve, and one approval is good
   for one more try.
3. No more messages go out in a day than my limit, counting those that only may have gone out.
4. Once someone has replied or opted out, they get nothing more.
5. A follow-up never comes sooner after the message before it than I set, however long the program
   was down.
6. I'm asked about every message that can't be accounted for, and that person gets nothing more
   until it's settled.
