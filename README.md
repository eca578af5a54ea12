# watch-budget

Surveys a tree, and plans which branches get change watches and how often to rescan the rest.
