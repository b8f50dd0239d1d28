# A Turn in the Wind

A board game in a penguin huddle, served over TCP to any line-by-line client.

    stet build
    tmp/main --listen 127.0.0.1:9000
