# Aircraft stand fit check

A UDP server that says whether a flight can use a parking stand.
