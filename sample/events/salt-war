The Salt War
requires: people/isolde

The fishing guilds rose against Isolde, in ships that they had put on wheels.
