#!/bin/sh
# A stand-in that delivers nothing. To send real mail, remove the # before msmtp.
set -eu
copy=$(mktemp)
trap 'rm -f "$copy"' EXIT
cat > "$copy"

# msmtp -- "$FOLLOWUP_TO" ${FOLLOWUP_CC:+"$FOLLOWUP_CC"} < "$copy"

# File the copy only once the message has gone, since followup takes it as proof.
mv "$copy" "mail/sent/$FOLLOWUP_MESSAGE_ID.eml"
