# disclaimers

A Stet package for probate paralegals. It tracks an estate's creditor windows and disclaimer
deadlines, works out who takes what, and runs the firm's reminders.
