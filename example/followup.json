{
  "from": "Ada Founder <ada@example.com>",
  "daily_limit": 2,
  "send": ["./send.sh"],
  "replies": ["mail/inbox"],
  "sent": "mail/sent",
  "steps": [
    { "template": "hello.txt" },
    { "template": "nudge.txt", "wait_days": 3 },
    { "template": "last.txt", "wait_days": 7 }
  ]
}
