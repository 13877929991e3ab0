# Fragments Against the Catalog

`reconcile` compares a storage catalog with its nodes' disk listings. SPEC.md describes it.
