# Tournament Pairing Desk

A TCP server that pairs the next round of chess tournament sections. Each call and each reply is one line of JSON.

    stet build
    tmp/main --listen 127.0.0.1:9000
