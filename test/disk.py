"""Waiting for the browser's storage, and making it slow, refusing or empty."""

# JavaScript to run before the page's own.
REFUSE_STORAGE = "IDBFactory.prototype.open = () => { throw new DOMException('', 'SecurityError') }"


def await_saves(tab):
    """The page asks before it's left, for as long as it has anything that isn't on disk."""
    tab.until("dispatchEvent(new Event('beforeunload', {cancelable: true}))")


def clear_site_data(tab):
    await_saves(tab)
    tab.call("Storage.clearDataForOrigin", origin=tab.run("origin"), storageTypes="all")


def hold_disk(tab):
    """Holds up every tab's reads until `release_disk`, with a write that goes on and on."""
    tab.run("""window.held = window.done = false;
      indexedDB.databases().then(found => found.forEach(({name}) =>
      indexedDB.open(name).onsuccess = ({target: {result: db}}) => {
        const store = db.transaction([...db.objectStoreNames], 'readwrite')
          .objectStore(db.objectStoreNames[0])
        const hold = () => { store.count().onsuccess = () => { window.held = true; window.done || hold() } }
        hold()
      }))""")
    tab.until("window.held")


def release_disk(tab):
    tab.run("window.done = true")
