// All that's saved in the browser.
import json { Json }
import ./budget { Budget }

pub data Household { budget: Budget, is_example: Bool = false }

pub Household is Json
