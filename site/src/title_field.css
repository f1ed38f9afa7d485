input { flex: 1 1 14rem; width: auto; max-width: 34rem; margin-inline-end: auto; font-size: 1.05rem; font-weight: 650; text-overflow: ellipsis; }
