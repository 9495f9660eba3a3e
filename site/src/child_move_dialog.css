/* On a phone, the number of children would otherwise be cut off. */
small { white-space: normal }
small span { white-space: nowrap }
