# Spinning Ribbon Suits

A TCP server for a melding card game, in which ribbons blur into a mixed color when they're spun.

    stet build
    tmp/main --listen 127.0.0.1:9000
