// The balance that was read from the bank.
import time { Date }
import ./money { Balance }

pub data BankBalance { amount: Balance, date: Date }
