# Driver route update relay
Relays dispatchers' route changes to drivers' handhelds, over links that drop and stall.

    stet build
    tmp/main --dispatchers 127.0.0.1:7001 --handhelds 127.0.0.1:7002
