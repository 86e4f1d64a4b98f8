# The Last New Coin

A solver for a game of naming amounts that earlier coins cannot pay.
