.ending { white-space: nowrap }
