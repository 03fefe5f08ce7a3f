# Direct Path Introducer
A UDP rendezvous server. It works out how each caller's router rewrites ports, plans the direct
connection attempts of two callers that ask for each other, and relays only when those fail.
