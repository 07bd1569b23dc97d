Queen Isolde
requires: events/salt-war timelines/third-age

She claimed all the land that the sea had left, and so began the Salt War.
