# How Much Light Is Left

A queue of exhibition requests, in the terminal, that charges fragile objects for the light they would receive. So far it lists the requests.

    stet build -o tmp/lightleft
    tmp/lightleft example
