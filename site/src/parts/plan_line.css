.plan { max-width: none; break-after: avoid }
