# Spelling While You Write

A terminal editor for letters. Ctrl-Q quits.
