# Joint Text Editor
A TCP server that merges simultaneous edits to plain text, and lets each writer undo only their own work.

    stet build
    tmp/main --listen 127.0.0.1:7000 --data data
