# One address on each line. An opt-out is permanent, even if its line is removed.
dev@example.net
