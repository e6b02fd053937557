# heapmend

Merges per-thread allocation logs, whose clocks disagree and which have lost events, into one
history that replays.
