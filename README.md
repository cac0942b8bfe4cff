# binaudit

Audits the soft bins in raw tester datalogs against a test program's first-fail ordering.
