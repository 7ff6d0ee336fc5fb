// Shares several kinds of capacity among a tree of weighted tenants, by dominant resource fairness.

pub module

import ./core/amounts
import ./core/share

pub type Amount = amounts.Amount
pub type Weight = share.Weight
