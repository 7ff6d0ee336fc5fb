// What planning reads: the tenants, their grants and their waiting requests.
import ../ledger { Ledger }
import ../minimums
import ../tree { Tree }
import ../usage { Work }

pub type View<Id: Key + Copy + Owned> {
  pub readonly tree: read Tree,
  pub readonly ledger: read Ledger<Id>,
  pub readonly waiting: read Map<Id, Work>,
}
  claim every _, work in @waiting { work.is_in(@tree) }
  claim every _, grant in @ledger.grants { grant.work.is_in(@tree) }

pub fn View.new(tree: Tree, ledger: Ledger<Id>, waiting: Map<Id, Work>) -> View<Id> {
  proved require every _, work in waiting { work.is_in(tree) }
  proved require every _, grant in ledger.grants { grant.work.is_in(tree) }

  View { tree, ledger, waiting }
}

pub fn View.work_of(self, grant: Id) -> read Work {
  from self

  @ledger.grants[grant].work
}

pub fn View.is_claim(self, work: Work) -> Bool { minimums.is_claim(work, @ledger.held, @tree) }
