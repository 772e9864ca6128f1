g { cursor: pointer }
