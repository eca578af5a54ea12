import ./helpers { ending_at, terms_at }
import ./tree { Folder, Tree }

test "a watch rule conflicts with a remote folder below it, unless a nearer rule has that" {
  var tree = Tree.new()
  tree.set_rule(0, :watch)
  teams = tree.add(Folder { name: "teams", parent: 0 })
  mount = tree.add(Folder { name: "nfs", parent: teams, is_remote: true })
  expect conflict(Estimate.of(tree, ending_at(0)), terms_at(100))
    == :remote_folder("teams/nfs", :watch)

  tree.set_rule(mount, :within(5))
  expect conflict(Estimate.of(tree, ending_at(0)), terms_at(3)) is none
  expect conflict(Estimate.of(tree, ending_at(0)), terms_at(2)) == :too_few_watches(2, 3, none)
}

test "a within rule conflicts in the same ways, once it has no interval left" {
  var tree = Tree.new()
  _ = tree.add(Folder { name: "news", parent: 0, rule: :watch })
  _ = tree.add(Folder { name: "nfs", parent: 0, is_remote: true, rule: :within(60) })
  legal = tree.add(Folder { name: "legal", parent: 0, rule: :within(20) })
  _ = tree.add(Folder { name: "old", parent: legal })

  estimate = Estimate.of(tree, ending_at(0))
  expect conflict(estimate, Terms { ..terms_at(3), min_interval: 15 }) is none
  expect conflict(estimate, Terms { ..terms_at(3), min_interval: 16 })
    == :too_few_watches(3, 4, "legal")
  expect conflict(estimate, Terms { ..terms_at(4), min_interval: 60 }) is none
  expect conflict(estimate, Terms { ..terms_at(each(0, 100)), min_interval: 61 })
    == :remote_folder("nfs", :within(60))
}
