# Group Profit Consolidation

An HTTP service on Postgres that combines subsidiaries' monthly results into one profit statement.
