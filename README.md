# Icebreaker Ballast Console
A TCP server on which officers rehearse moving an icebreaker's ballast water.

    stet build
    tmp/main --listen 127.0.0.1:7000 --ship ships/bothnia.json

Connect with any line-based client, and send `HELP`.
