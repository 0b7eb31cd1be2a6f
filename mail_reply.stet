// Builds a reply to a parsed mail message.

pub module

import ./src/problem
import ./src/threading

pub type Problem = problem.Problem
pub type MaxReferences = threading.MaxReferences
