#!/bin/sh
# Runs $PROGRAM on COUNT contacts, and as many messages in the inbox. It starts in an empty folder,
# and tells four stories, each of which uses files from the one before.
#   1. Years of history: everyone has had a first note, and nearly everyone has replied.
#   2. The ledger is lost, and the campaign is recovered from the sent folder.
#   3. The inbox is an mbox of away notes, bounces and harmless reports.
#   4. A new campaign copies one colleague on every row, who wrote all the mail in the inbox.
set -eu
count=${COUNT:-10000}
cp -R "$(dirname "$0")/../example/." .
sed -i 's/"daily_limit": 2/"daily_limit": 10/' followup.json
"$PROGRAM" init > /dev/null

# 1. Everyone has replied but the last ten. Each person's colleague is the one before them.
campaign=0123456789abcdef
awk -v count="$count" -v campaign="$campaign" 'BEGIN {
  ledger = "state/ledger.json"
  print "email,name,topic,cc" > "contacts.csv"
  printf "{\"campaign\":\"%s\",\"handoffs\":[", campaign > ledger
  for (i = 1; i <= count; i++) {
    person = "p" i "@example.org"
    id = "followup." campaign ".1." i "@example.com"
    print person ",Name,topic,p" (i - 1) "@example.org" > "contacts.csv"
    printf "%s{\"intent\":{\"message_id\":\"%s\",\"person\":\"%s\",\"step\":1,", \
      (i > 1 ? "," : ""), id, person > ledger
    printf "\"template\":\"hello.txt\",\"subject\":\"Hi\"},\"outcome\":\"accepted\"," > ledger
    printf "\"began\":\"2020-01-01T00:00:00Z\",\"ended\":\"2020-01-01T00:00:00Z\"}" > ledger

    file = "mail/sent/" i
    print "To: " person "\nMessage-ID: <" id ">\n\nHi" > file
    close(file)
    file = "mail/inbox/" i
    print "From: " (i <= count - 10 ? person : "other@example.net") "\n\nYes" > file
    close(file)
  }
  print "],\"stops\":{}}" > ledger
}'

"$PROGRAM" run > out
[ "$(grep -c '^sent nudge.txt' out)" = 10 ]
[ "$(grep -c ', cc p' out)" = 9 ]
"$PROGRAM" status > out
[ "$(grep -c ': replied$' out)" = $((count - 10)) ]

# 2. The ledger is lost, and the whole campaign is recovered from the sent folder.
rm -r state
code=0
"$PROGRAM" init 2> out || code=$?
[ "$code" = 1 ]
grep -q "$campaign wrote to $count of your contacts" out
"$PROGRAM" init --recover "$campaign" > /dev/null
"$PROGRAM" status > out
[ "$(grep -c ': replied$' out)" = $((count - 10)) ]
[ "$(grep -c ': last.txt is due' out)" = 10 ]

# 3. The replies were really automatic: a third each are away notes, bounces and harmless reports.
rm -r state mail/inbox
awk -v count="$count" -v campaign="$campaign" 'BEGIN {
  for (i = 1; i <= count; i++) {
    id = "<followup." campaign ".1." i "@example.com>"
    print "From MAILER-DAEMON Mon\nAuto-Submitted: auto-replied"
    if (i % 3 == 0) {
      print "From: p" i "@example.org\nIn-Reply-To: " id "\n\nAway\n"
      continue
    }
    print "Content-Type: multipart/report; report-type=delivery-status; boundary=B\n\n--B"
    print "Content-Type: message/delivery-status\n\nAction: " (i % 3 == 1 ? "failed" : "delayed")
    print "\n--B\nContent-Type: message/rfc822\n\nMessage-ID: " id "\n\nHi\n--B--\n"
  }
}' > mail/inbox
"$PROGRAM" init --recover "$campaign" > /dev/null
"$PROGRAM" away p2@example.org 2999-03-01 > out
grep -q '^p2@example.org: away, and nudge.txt is due 2999-03-01 00:00$' out
"$PROGRAM" status > out
[ "$(grep -c ': away, and' out)" = $((count / 3 + 1)) ]
[ "$(grep -c ': bounced$' out)" = $(((count + 2) / 3)) ]
[ "$(grep -c ': replied$' out)" = 0 ]

# 4. One colleague, who's on every row, wrote all the mail before they were first copied.
rm -r state mail/sent
mkdir mail/sent
awk -v count="$count" 'BEGIN {
  for (i = 1; i <= count; i++) print "From raj Mon\nFrom: raj@example.org\nMessage-ID: <" i "@raj>\n"
}' > mail/inbox
sed -i '2,$s/[^,]*$/raj@example.org/' contacts.csv
"$PROGRAM" init > /dev/null
"$PROGRAM" run > out
[ "$(grep -c ', cc raj@example.org$' out)" = 10 ]
sed -i 's/"daily_limit": 10/"daily_limit": 11/' followup.json
"$PROGRAM" plan | grep -q '^would send hello.txt to p11@example.org, cc raj@example.org$'
printf 'From raj Tue\nFrom: raj@example.org\nMessage-ID: <stop@raj>\n' >> mail/inbox
"$PROGRAM" plan | grep -q '^would send hello.txt to p11@example.org$'
