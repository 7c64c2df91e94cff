import ./stamp { Stamp }

// Counsel's permission for one person to review what one hold covers.
pub data Grant {
  hold: Text,
  reviewer: Text,
  expires_at: Moment,
  granted: Stamp,
  revoked: Stamp? = none,
}
