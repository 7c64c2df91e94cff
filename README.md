# Departed Accounts Under Hold

An HTTP service that dismantles departed employees' accounts in stages, preserves the parts under
legal hold, and gives reviewers expiring access to those alone.
