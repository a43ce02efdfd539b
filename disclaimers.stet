// Tracks an estate's creditor windows and disclaimer deadlines, works out who takes what, and runs
// the firm's reminders ahead of each deadline.

pub module

part attempts, reminders

import ./src/deadlines
import ./src/division
import ./src/estate
import ./src/family
import ./src/fractions
import ./src/gifts
import ./src/history
import ./src/refusals

pub type Count = deadlines.Count
pub type Period = deadlines.Period
pub type Window = deadlines.Window
pub type Subject = deadlines.Subject
pub type Deadline = deadlines.Deadline

pub type Denominator = fractions.Denominator
pub type Fraction = fractions.Fraction

pub type Estate = estate.Estate
pub type Heir = family.Heir
pub type Gift = gifts.Gift
pub type Timing = estate.Timing
pub type Standing = estate.Standing
pub type Share = division.Share
pub type Taker = division.Taker
pub type Refusal = refusals.Refusal

pub type History = history.History
