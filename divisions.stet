// Settles the questions on a deferred-division ballot paper, in dependency order.

pub module

must be proved
must only panic explicitly

part paper
