# drift

Three replicas run the same spacecraft planning commands, vote on their results, and narrow any disagreement to the first command and field that differed.
